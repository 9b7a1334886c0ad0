# Notes

## Open questions about the spec
- **Should Turkish capitals count as a difference only in case?** Rule 13 goes by Unicode's default pairs, as the ticket keeps today's comparison. Those pair I with i, so "IŞIK" and "Işık" are accepted as two candidates.

## Rules that must always hold
The first eight hold whichever rule `--ties` chooses.
1. No vote is lost or invented: held, transferred and exhausted votes add up exactly to the ballots cast. So do the figures that `--decimals` shows for them.
2. A tie is called harmless only if every way of settling it leads to the same board.
3. Reordering the ballots never changes anyone's chance.
4. Every board fills exactly the seats on offer.
5. The chances are exact: they're what following every draw, one by one, would give.
6. Nobody can shift the odds by rigging a draw that members weren't told to witness.
7. A ballot that can't be read stops the count. It's never skipped or guessed at.
8. No two ties in a report are described alike, so a draw to witness can't be taken for a harmless one.
9. With `backward` or `forward`, nobody is put in a lot with a candidate from whom an earlier round separates them.
10. Looking back only chooses among those tied for last, so it never gives a board that lots alone couldn't.
11. `--decimals` never changes who is elected, who goes out, which lots are needed, or the advice on witnesses.
12. Without `--decimals`, the report and the rounds show votes as exact fractions.
13. No two accepted names differ only in case, invisible characters, or the kind or number of spaces in a gap.
14. With `--decimals`, every figure that isn't the nearest is pointed out on the next line. A figure only gives way where the nearest ones would break rule 1. It's held, or exhausted if held needs no rounding.

## Other rules
- The quota is Droop's: the ballots divided by one more than the seats, rounded down, plus one. It doesn't fall as ballots are exhausted. Blank or spoiled ballots can't be entered, and don't count toward it.
- A surplus is carried by all the ballots that the winner holds, each at the same fraction of its value (weighted inclusive Gregory), with no rounding. The share of a ballot that names nobody else is exhausted.
- Everyone who has a quota is elected before any votes move, and receives no more. So their order can't matter, and lots are drawn only for last place.
- The number of ballots handed in isn't checked. The tellers compare it with the first line of the output.
- The count ends as soon as the seats are full, or the candidates who remain are just enough to fill them.
- Invisible characters are Unicode's default ignorable ones, and spaces are its white space. Only the first fault in the list of candidates is reported. A tab or a direction mark inside a name is refused even if no other name is like it.
- A word of a declared name begins with # if it does once the invisible characters are dropped, after a space of any kind. A remark with no space before it, as in "Cy# withdrew", is read as part of the name.
- Lines end in LF or CR LF. Any other line break inside a line, or any control character but a tab, is refused, even in a comment, where it could hide ballots.
- Candidates with no votes who must all go out do so in one round, under every rule. They're reported as one tie, and not as one for each lot among them. `--lost` takes no name for it.
- With `backward` or `forward`, the second line of both outputs is "Ties are broken backward, then by lot.", or the same with "forward".
- In `--rounds`, "Tied for last" names everyone who is last. Each round that narrows the tie gets a line, in the order looked at. `--lost` takes a name only for a lot that's really drawn, and refuses someone who was spared.
- The report lists every tie that needs a lot, however many there are, and none that the earlier rounds settle. A tie's title and table have only those in the lot. "Spared by earlier rounds" names any others who were last, in the order declared.
- `--rounds` checks every name after `--lost` before it prints, so a wrong one prints no rounds. The advice is written separately, so a reader that has gone by then, as `| head` may have, ends the command with 141.
- Two ways of reaching a lot are one tie when the same candidates are elected and out, and each ranking of the rest has the same votes. With `backward` or `forward`, the rounds so far, this one included and read in that direction, also have to put the remaining candidates in the same order, with the same ones level.
- Two different ties can have the same candidates in the lot, elected and out, whether or not the same ones were spared. Each then has a line, "Comes straight after", that names the lot before it and who lost that.
- With `--decimals`, each candidate's figure is rounded alone, so a round's column needn't add up to its held and transferred votes.
