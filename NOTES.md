# Notes

## Open questions about the spec
SPEC.md only sketches the association's rules. Each answer below can change who is elected, so check them against the bylaws.
- **Which quota?** We use Droop's: the ballots divided by one more than the seats, rounded down, plus one. It doesn't fall as ballots are exhausted.
- **Which ballots carry a surplus?** All that the winner holds, each at the same fraction of its value (weighted inclusive Gregory), with no rounding. The share of a ballot that names nobody else is exhausted.
- **In what order do surpluses move?** Everyone who has a quota is elected before any votes move, and receives no more. So their order can't matter, and lots are drawn only for last place.
- **Do earlier rounds break a tie?** No. Every tie for last goes to a fair lot, which eliminates one candidate.
- **Is a tie harmless if it changes nobody's odds, but a later draw still decides the board?** We don't call it harmless, since more than one board can follow. We don't ask for witnesses either, since rigging it gains nothing. It's reported as a third kind.

## Rules that must always hold
1. No vote is lost or invented: held, transferred and exhausted votes add up exactly to the ballots cast.
2. A tie is called harmless only if every way of settling it leads to the same board.
3. Reordering the ballots never changes anyone's chance.
4. Every board fills exactly the seats on offer.
5. The chances are exact: they're what following every draw, one by one, would give.
6. Nobody can shift the odds by rigging a draw that members weren't told to witness.
7. A ballot that can't be read stops the count. It's never skipped or guessed at.
8. No two ties in a report are described alike, so a draw to witness can't be taken for a harmless one.

## Other rules
- The count ends as soon as the seats are full, or the candidates who remain are just enough to fill them.
- Lines end in LF or CR LF. Any other line break inside a line, or any control character but a tab, is refused, even in a comment, where it could hide ballots.
- A blank ballot can't be entered, so it doesn't count toward the quota.
- Candidates with no votes who must all go out are reported as one tie, and not as one for each lot among them. `--lost` takes no name for it.
- Two different ties can have the same candidates tied, elected and out. Each then has a line, "Comes straight after", that names the lot before it and who lost that.
