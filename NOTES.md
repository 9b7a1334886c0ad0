# Notes

## Rules that must always hold
These hold whichever rule `--ties` chooses.

1. No vote is lost or invented: held, transferred and exhausted votes add up exactly to the ballots cast, and so do the figures that `--decimals` shows for them. Only where the nearest figures wouldn't add up does one give way. It's held, or exhausted if held needs no rounding, and the next line points it out.
2. The chances are exact: they're what following every draw, one by one, would give. Reordering the ballots never changes anyone's chance.
3. Every board fills exactly the seats on offer.
4. Nobody can shift the odds by rigging a draw that members weren't told to witness. A tie is called harmless only if every way of settling it leads to the same board.
5. No two ties in a report are described alike, so a draw to witness can't be taken for a harmless one.
6. `backward` and `forward` only choose among those tied for last, so they never give a board that lots alone couldn't. Under them, nobody is put in a lot with a candidate from whom an earlier round separates them.
7. `--decimals` never changes who is elected, who goes out, which lots are needed, or the advice on witnesses.
8. A ballot that can't be read stops the count. It's never skipped or guessed at.
9. No two accepted names differ only in case, invisible characters, or the kind or number of spaces in a gap.

## Other rules

### The count
- The quota is Droop's: the ballots divided by one more than the seats, rounded down, plus one. It doesn't fall as ballots are exhausted. Blank or spoiled ballots can't be entered, and don't count toward it.
- A surplus is carried by all the ballots that the winner holds, each at the same fraction of its value (weighted inclusive Gregory). The share of a ballot that names nobody else is exhausted.
- Everyone who has a quota is elected before any votes move, and receives no more. So their order can't matter, and lots are drawn only for last place.
- The count ends as soon as the seats are full, or the candidates who remain are just enough to fill them.
- When candidates with no votes go out together, that takes one round, under every rule. The report has one tie for it, and `--lost` takes no name for it.

### The ballot file
- Lines end in LF or CR LF. Any other line break inside a line, or any control character but a tab, is refused, even in a comment, where it could hide ballots.
- Only the first fault in the list of candidates is reported. A name with >, :, a tab or a direction mark inside it is refused even if no other name is like it.
- Invisible characters are Unicode's default ignorable ones, and spaces are its white space.
- Two names that look different are still refused as "named twice" if a ballot for one would be counted for the other.
- A word of a declared name begins with # if it does once the invisible characters are dropped, after a space of any kind. A remark with no space before it, as in "Cy# withdrew", is read as part of the name.

### The output
- With `backward` or `forward`, the second line of both outputs is "Ties are broken backward, then by lot.", or the same with "forward".
- The report lists every tie that needs a lot, however many there are. A tie's title and table have only those in the lot, and those who were spared are named in the order declared.
- Two ways of reaching a lot are one tie when the same candidates are elected and out, and each ranking of the rest has the same votes. With `backward` or `forward`, the rounds so far, this one included and read in that direction, also have to put the remaining candidates in the same order, with the same ones level.
- Two different ties can have the same candidates in the lot, elected and out, whether or not the same ones were spared. Each then has a line, "Comes straight after", that names the lot before it and who lost that.
- `--rounds` checks every name after `--lost` before it prints, so a wrong one prints no rounds. Someone who was spared is a wrong name.
- The advice is written after the rounds, so a reader that has gone by then, as `| head` may have, ends the command with 141.
