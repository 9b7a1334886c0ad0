# Reviews

## 2027-01-09, at d1e2187 (after `--decimals`)
**No bug found.**

### What I tried
- 3,000 random elections of up to seven candidates, under each rule of `--ties`, against a count that I wrote separately in Python. The chances, the boards, each tie with its kind and chance, and a `--rounds` sheet with random `--lost` names, with and without `--decimals`, all agreed. Writing the ballots out one by one and shuffling them changed no report.
- Odd text: names that are numbers, wide or right-to-left, stray line breaks and escapes, the same file twice, an empty one, one cut short, and the report piped back in.
- A link, a folder, a full disk, closed input and output, wrong options, and 2^63 − 1 ballots to six places.
- The time for about 460 elections of sixty ballots, with 12 to 30 candidates and 5 to 25 seats.

### For the owner to decide
These follow from what README.md and NOTES.md say, so I don't count them as bugs. But each could hurt a user.

1. **With `--decimals`, the minutes can show exhausted votes coming back.** This bears on the open question in NOTES.md. Run this file with `--seats 2 --rounds --decimals 1`:

       candidates: A, B, C, D
       3: B
       B > D
       2: C
       D

   Rounds 2 and 3 end in these lines:

       6.2 held + 0.0 transferred + 0.8 exhausted = 7
       5.0 held + 1.3 transferred + 0.7 exhausted = 7

   Exactly 3/4 of a vote is exhausted in both, which the ticket's rounding makes 0.8. And the 6.2 stands below a column of 0.0, 3.0, 2.0 and 1.3, where the ticket's rounding gives 6.3. Nothing on the sheet says that a figure gave way. The exhausted figure fell in 3 of 1,000 elections with sixty ballots, 10 candidates and 5 seats at one place, and in none at two. Should such a line be marked, or show the nearest figures?
2. **A slip in the ballot file can change the winner with no warning.** Only the number of ballots in the first line of the output shows it. Should the command be told how many were handed in?
   - Serial numbers are read as copies. `1: Ada`, `2: Ada`, `3: Ada`, `4: Bo`, `5: Bo` is 15 ballots, and Bo wins.
   - `#1: Bo` is a comment, so that ballot isn't counted.
   - A file that's cut short at the end of a line is counted as it stands.
3. **A comma in a name makes two candidates.** With `candidates: Ada, Martin King, Jr.`, `3: Ada` and two seats, "Martin King" and "Jr." each get a chance of 1/2. A ballot with the whole name would be refused, so this only passes if none has it.
4. **A large tie is costly, even if its answer is plain.** Take 20 candidates and 3 seats, where the ballots are `35: A > B` and `25: B > A`. The other 18 each have a chance of 1/18, but the report takes 16 seconds and 960 MB, and is 237 MB long. `--rounds` needs as much memory before it prints anything. Should such ties be summed up?
5. **Many seats can be slow too, which README.md's limits don't say.** With 30 candidates and sixty ballots in nearly the same order, the exact votes ran to 100,000 digits for 20 seats, in a second. For 25 seats, one report took 13 seconds. Up to 15 seats, such elections took no noticeable time.

## 2027-01-09, at 1cddf98 (a second look)
**No bug found.** The five points above still stand.

### What I tried
- About 35,000 elections of 8 to 14 candidates, most with sixty ballots, and 47,000 smaller ones, spread over the rules of `--ties`. I held each report to a new count in Python that merges nothing, and followed the report as a member would. Every route led to exactly one entry, by its names and "Comes straight after". Its kind, votes, spared names, chance, table and "Then" were right. I left out about 300 elections as too large for my count.
- At up to three stops in each, `--rounds` gave the report's advice on witnesses, or its board. Declaring the candidates in another order changed no odds.
- Names with accents typed two ways, Turkish and Greek capitals, joiners, invisible marks and odd spaces. Odd numbers before the colon, UTF-16, and options that are repeated, shortened or given a name that begins with a dash.
- Slow and non-blocking pipes, odd file names, a report appended to its own ballots, 20,000 full ballots, and 2,000 candidates.
- The time for about 31,000 elections of sixty ballots, with 15 to 30 candidates and 3 to 11 seats. Voters followed slates, a left-to-right line, or popularity.

### For the owner to decide
1. **`--rounds` can stall on the night, even where the board is certain.** This widens point 4 above, and README.md's limits allow it. Take 3 seats, the ballots `14: A`, `13: B` and `13: C`, and twenty more candidates with one ballot each that names only themselves. A, B and C plainly win. `--rounds` takes 29 seconds and 2.5 GB to show round 1 and call the lot harmless. The report takes 40 seconds, and lists 1,048,555 harmless ties in 204 MB.

   Of my timed elections, 31 were stopped at 10 seconds, all with 20 or more candidates. In 29 of them, voters followed slates and most candidates had no first choices. I gave one of those longer, with 30 candidates and 9 seats, and stopped `--rounds` at 5 GB with nothing printed. Should it show the rounds before it works out the advice?
2. **A file that's cut inside its last line can change the result, and the total doesn't show it.** With one seat, `2: Ada`, `2: Bo` and `Cy > Bo` elect Bo. If the file ends at `Cy`, Ada and Bo each have 1/2, and the first line still says 5 ballots. So the check proposed in point 2 above would miss it. Should a last line with no line end get a warning?
3. **A remark after the candidates is read as names.** With `candidates: Ada, Bo, Cy # Di withdrew, 3 Jan`, `35: Ada`, `25: Bo` and three seats, "Cy # Di withdrew" and "3 Jan" each get a chance of 1/2. As with point 3 above, it only passes if no ballot names Cy. Should " #" in a name be refused?
4. **A draw to witness can have a table with no chances in it.** That happens when a lot changes who sits with whom, but nobody's chance of a seat. The sample `pairings` in src/samples.tests does it for two seats. The report says "Its table gives the chances of a seat after the lot", and then Tie 1 has only this:

       If out  Then
       X       tie 2
       Y       tie 3

   The advice is right, but members may take it for a mistake and skip that draw. None of my random elections had one. Should the entry say why it matters?
