#!/bin/sh
# Runs hard elections of sixty ballots, and a long file, through the built program.
set -e

# Prints the line that declares candidates C1 to Cn.
candidates() {
  echo "candidates: $(seq -f 'C%g' -s ', ' "$1")"
}

# All twelve candidates tie in every round, so each set of five is equally likely.
{ candidates 12; seq -f '5: C%g' 12; } > all_tied
for rule in lot backward forward; do
  "$PROGRAM" all_tied --seats 5 --ties $rule > out
  test "$(grep -c '^  C[0-9]* *5/12 ' out)" = 12
  test "$(grep -c '^  Board [0-9]* *1/792 ' out)" = 792
  grep -qx 'Draws to witness: 2,510' out
done

# Three slates of ten. Most candidates have no votes until their turn comes.
{
  candidates 30
  for first in 1 11 21; do echo "20: $(seq -f 'C%g' -s ' > ' "$first" $((first + 9)))"; done
} > slates
"$PROGRAM" slates --seats 8 > out
test "$(grep -c '^  C[123]\?3 *2/3 ' out)" = 3
"$PROGRAM" slates --seats 8 --rounds > out
grep -q 'members should witness it' out

{ candidates 3; yes 'C1 > C2' | head -n 60000; yes 'C3' | head -n 30000; } > long
"$PROGRAM" long --seats 2 > out
grep -q '^90,000 ballots' out
grep -qx '  Board 1  1  100%  C1, C3' out

# Nearly as many ballots as a file can have, to six places.
many=3000000000000000000
{ candidates 4; printf '%s\n' "$many: C1 > C2" "$many: C1 > C3" "$many: C1" 'C1 > C3' C3 '5: C4'; } > most
"$PROGRAM" most --seats 3 --rounds --decimals 6 > out
grep -qx '  C2  2249999999999999999.416667' out
grep -q '^  6750000000000000002.583333 held + 5.000000 transferred + 2249999999999999999.416667 ' out
