#!/bin/sh
# Tests the output and exit codes of the built program, $PROGRAM. It runs in an empty folder.
set -e

# Runs a command, saves what it prints in the files out and err, and checks its exit code.
expect_exit() {
  expected_code=$1
  shift
  code=0
  "$@" > out 2> err || code=$?
  if [ "$code" != "$expected_code" ]; then
    echo "$*: expected exit code $expected_code, but got $code: $(cat err)"
    exit 1
  fi
}

expect_text() {
  grep -qF -- "$2" "$1" || { echo "expected '$2' in $1, but got: $(cat "$1")"; exit 1; }
}

printf 'candidates: Ada, Bo\nAda\nBo\n' > ballots
expect_exit 0 "$PROGRAM" ballots --seats 1
expect_text out 'Ada  1/2  50.0%'

expect_exit 1 "$PROGRAM" ballots --seats 3
expect_text err "2 candidates can't fill 3 seats"

expect_exit 2 "$PROGRAM" missing --seats 1
expect_text err 'no such file or folder'

if [ -w /dev/full ]; then
  expect_exit 3 sh -c '"$PROGRAM" ballots --seats 1 --rounds > /dev/full'
  expect_text err 'the output is incomplete'
fi
