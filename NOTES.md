# Notes

## Open questions about the spec
SPEC.md only sketches the association's rules. Each answer below can change who is elected, so check them against the bylaws.
- **Which quota?** We use Droop's: the ballots divided by one more than the seats, rounded down, plus one. It doesn't fall as ballots are exhausted.
- **Which ballots carry a surplus?** All that the winner holds, each at the same fraction of its value (weighted inclusive Gregory), with no rounding. The share of a ballot that names nobody else is exhausted.
- **In what order do surpluses move?** Everyone who has a quota is elected before any votes move, and receives no more. So their order can't matter, and lots are drawn only for last place.
- **Do earlier rounds break a tie?** No. Every tie for last goes to a fair lot, which eliminates one candidate.
- **Is a tie harmless if it changes nobody's odds, but a later draw still decides the board?** We don't call it harmless, since more than one board can follow. We don't ask for witnesses either, since rigging it gains nothing. It's reported as a third kind.
- **Do blank or spoiled ballots count toward the quota?** No, since they can't be entered. One more ballot can raise the quota: for three seats it's 15 with 59 ballots, and 16 with 60.

Two more are about the command, and not the bylaws:
- **Does every tie have to be listed?** We list them all, so the work and the report double with each candidate in one tie. If 18 candidates with no votes draw for the last seat, the report is 240 MB, though each simply has a chance of 1/18. Summing such ties up would need a different report.
- **Is the ballot file checked against the number of ballots handed in?** No. The tellers have to compare it with the report's first line. Nothing else shows that a file was cut short, that a ballot was typed after a #, or that a serial number such as "17:" was read as 17 ballots.

## Rules that must always hold
1. No vote is lost or invented: held, transferred and exhausted votes add up exactly to the ballots cast.
2. A tie is called harmless only if every way of settling it leads to the same board.
3. Reordering the ballots never changes anyone's chance.
4. Every board fills exactly the seats on offer.
5. The chances are exact: they're what following every draw, one by one, would give.
6. Nobody can shift the odds by rigging a draw that members weren't told to witness.
7. A ballot that can't be read stops the count. It's never skipped or guessed at.
8. No two ties in a report are described alike, so a draw to witness can't be taken for a harmless one.

## Other rules
- The count ends as soon as the seats are full, or the candidates who remain are just enough to fill them.
- Lines end in LF or CR LF. Any other line break inside a line, or any control character but a tab, is refused, even in a comment, where it could hide ballots.
- Candidates with no votes who must all go out are reported as one tie, and not as one for each lot among them. `--lost` takes no name for it.
- Two different ties can have the same candidates tied, elected and out. Each then has a line, "Comes straight after", that names the lot before it and who lost that.
