# Reviews

## 2027-01-09, at d1e2187 (after `--decimals`)
**No bug found.**

### What I tried
- 3,000 random elections of up to seven candidates, under each rule of `--ties`, against a count that I wrote separately in Python. The chances, the boards, each tie with its kind and chance, and a `--rounds` sheet with random `--lost` names, with and without `--decimals`, all agreed. Writing the ballots out one by one and shuffling them changed no report.
- Odd text: names that are numbers, wide or right-to-left, stray line breaks and escapes, the same file twice, an empty one, one cut short, and the report piped back in.
- A link, a folder, a full disk, closed input and output, wrong options, and 2^63 − 1 ballots to six places.
- The time for about 460 elections of sixty ballots, with 12 to 30 candidates and 5 to 25 seats.

### For the owner to decide
These follow from what README.md and NOTES.md say, so I don't count them as bugs. But each could hurt a user.

1. **With `--decimals`, the minutes can show exhausted votes coming back.** This bears on the open question in NOTES.md. Run this file with `--seats 2 --rounds --decimals 1`:

       candidates: A, B, C, D
       3: B
       B > D
       2: C
       D

   Rounds 2 and 3 end in these lines:

       6.2 held + 0.0 transferred + 0.8 exhausted = 7
       5.0 held + 1.3 transferred + 0.7 exhausted = 7

   Exactly 3/4 of a vote is exhausted in both, which the ticket's rounding makes 0.8. And the 6.2 stands below a column of 0.0, 3.0, 2.0 and 1.3, where the ticket's rounding gives 6.3. Nothing on the sheet says that a figure gave way. The exhausted figure fell in 3 of 1,000 elections with sixty ballots, 10 candidates and 5 seats at one place, and in none at two. Should such a line be marked, or show the nearest figures?
2. **A slip in the ballot file can change the winner with no warning.** Only the number of ballots in the first line of the output shows it. Should the command be told how many were handed in?
   - Serial numbers are read as copies. `1: Ada`, `2: Ada`, `3: Ada`, `4: Bo`, `5: Bo` is 15 ballots, and Bo wins.
   - `#1: Bo` is a comment, so that ballot isn't counted.
   - A file that's cut short at the end of a line is counted as it stands.
3. **A comma in a name makes two candidates.** With `candidates: Ada, Martin King, Jr.`, `3: Ada` and two seats, "Martin King" and "Jr." each get a chance of 1/2. A ballot with the whole name would be refused, so this only passes if none has it.
4. **A large tie is costly, even if its answer is plain.** Take 20 candidates and 3 seats, where the ballots are `35: A > B` and `25: B > A`. The other 18 each have a chance of 1/18, but the report takes 16 seconds and 960 MB, and is 237 MB long. `--rounds` needs as much memory before it prints anything. Should such ties be summed up?
5. **Many seats can be slow too, which README.md's limits don't say.** With 30 candidates and sixty ballots in nearly the same order, the exact votes ran to 100,000 digits for 20 seats, in a second. For 25 seats, one report took 13 seconds. Up to 15 seats, such elections took no noticeable time.
