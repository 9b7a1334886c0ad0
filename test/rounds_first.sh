#!/bin/sh
# The rounds have to be out within a second, though this election's advice takes half a minute.
set -e

{
  echo "candidates: A, B, C, $(seq -f 'X%g' -s ', ' 20)"
  printf '%s\n' '14: A' '13: B' '13: C'
  seq -f 'X%g' 20
} > ballots

{
  printf '%s\n' '60 ballots, 23 candidates, 3 seats. The quota is 16.' '' 'Round 1'
  printf '  %-3s  %s\n' A 14 B 13 C 13
  printf '  %-3s  1\n' $(seq -f 'X%g' 20)
  echo "  Tied for last: $(seq -f 'X%g' -s ', ' 20)."
  echo '  60 held + 0 transferred + 0 exhausted = 60'
} > expected

# Gives up after a second, as the tellers might.
count='timeout --foreground 1 "$PROGRAM" ballots --seats 3 --rounds || true'

sh -c "$count" > to_file
sh -c "$count" | cat > to_pipe
outputs='to_file to_pipe'
if command -v script > /dev/null; then
  SHELL=/bin/sh script -qc "$count" /dev/null < /dev/null | tr -d '\r' > to_terminal
  outputs="$outputs to_terminal"
fi

for output in $outputs; do
  if ! head -n "$(wc -l < expected)" $output | cmp -s - expected; then
    echo "expected round 1 in $output after a second, but got: $(cat $output)"
    exit 1
  fi
done
