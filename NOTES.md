# Notes

## Rules that must always hold
These hold wherever the deck begins, and at each call of a voyage, where its loads are also cargo to be reached.

1. A container is billed once, however many others it blocks.
2. Cargo leaving at this port is never billed as a restow.
3. Nothing is left in the way: once the billed containers and the opened covers are off, nothing that stays is over anything that's lifted.
4. Nobody pays for a needless lift: every restow can be traced down to cargo that leaves here.
5. The old and new counts agree on deck stacks of equal-length boxes when no hatch needs opening. That goes for each such stack whose own hatch stays shut, whatever happens elsewhere on the ship. A hatch is shut if no cover under the stack is lifted or, where there's no cover, if nothing goes into or out of the hold beneath it. On a voyage, the lengths have to be equal both as the ship arrives and as it sails.
6. Whatever the old count billed, the new one bills too, so the extra lifts are the whole difference.
7. Moving the `deck` line and every deck box up or down by the same number of tiers, with the hold still beneath them, changes nothing but the positions that are printed.
8. No box is lost or made up. Each is on board from its start until its own port, and leaves there once, unless it's kept. It's billed only at calls where it both arrives and sails.
9. A kept box never leaves, and nothing is lifted only to unload it. Keeping it doesn't change where any other box leaves.
10. A bill comes with the warning exactly when a hold box lacks a cover.

## Other rules
### Lines
- Ids, cover names and ports have letters, digits, `-` and `_`. They're compared and printed in capitals. No name is used twice, even by a box and a cover, or by a box that has left and a load.
- Lines end with LF or CR LF. Any other line break between a line's words, such as CR alone, is a mistake, even in a comment.
- A plan has at most one `deck` line, even with the same tier, and one `calls` line, which names one or more ports and none twice. It may have any number of `keep` lines, and keeping a box twice is the same as keeping it once.
- A `deck` line's tier is a number from 1 to 99, in digits, and the covers lie just beneath it. It goes for the boxes before it too, and positions are printed as the plan numbers them.
- With no `deck` line, a box or load at a tier from 50 to 79 is a mistake, since no hold is that deep. With one, even `deck 80`, those tiers are accepted.
- An even bay in a cover's range stands for both of its odd bays. A row that it lists twice counts once.
- A load's names and position follow a `box` line's rules. It comes aboard at a call, and can't be for that call or an earlier one, even if it's kept.
- Two boxes that are on board together, kept or not, *clash* if they share a place. So do two long ones in one row that overlap by half, as in bays 02 and 04, at any tiers, unless one is on deck and the other in the hold. They couldn't be stacked, and they would break rule 5.
- A gap in a stack, an odd tier and a short box on a long one are all accepted. A load needs nothing beneath it, and may go under boxes that are on board or that load at the same call.

### The order of mistakes
The whole plan is checked, whichever port is asked for, and only the first of these is reported:
1. A `deck` line that has a bad tier, has too few or too many words, or is the second.
2. A mistake in a `calls` line, or a second one.
3. A mistake in any other line, in line order. That includes a box that clashes, a load's names, position and ports, and a `keep` line's name and number of words.
4. The first `keep` line whose id is no box's or load's.
5. A load that clashes, by call and then by line. The load's line is reported, even if the box in its way comes later in the plan.
6. An empty plan, which has no box, load or cover. One with only covers is an empty ship, and has no restows.
7. A `--port` that's refused, which is a wrong option, or a missing `calls` line for `voyage`.

Where a line could be refused in several ways:
- A stray line break comes first, unless the line is a second `deck` or `calls` line. But in a `deck` line of two words, the tier is judged at step 1, and the break waits for step 3.
- A position whose bay and tier are both 00 is refused for its tier. `deck 00` has its own message, which also gives the range.
- A load whose id is taken is refused for that ahead of its ports, unless the plan has no `calls` line.
- If several boxes are in a load's way, one of them is named. If that one would have left by then had it not been kept, the message ends with its first `keep` line, as in "(line 4 keeps COFFEE on board)".

### What is lifted
- A box is in the way of all that's below it, even across a gap.
- Lifting a cover is reported beside the count, and isn't billed.
- A stack may be on, or under, several covers. Lifting any of them clears the deck stack, and reaching the hold stack lifts them all.
- In a hold with no cover, the stacks carry straight on above the deck. So a long box at 020182 is an extra lift over uncovered cargo at 010102.
- The old count looks up through a cover. Its stack is everything with one bay number and one row, in the hold and on deck.
- At each call its cargo leaves, its loads come aboard in line order, and restows and covers go back where they were. Cargo for a port that isn't a call stays on board.
- A call lifts all that unloading takes, on the ship as it arrives, and all that would have to come off to reach its loads, on the ship as it sails. One lift serves both, for a box or a cover, and the old count likewise looks straight up from both. A box may be billed at several calls, and a cover over a load is lifted even on an empty ship.
- A call with no cargo on board isn't a mistake. It has 0 containers leaving, and no restows unless something loads there.
- Nothing changes for a kept box until its own port. From there on it's like cargo for a port that isn't a call, in both counts, so it's a restow even at its own port if it's in the way of leaving cargo or a load. On a voyage, keeping a box whose port isn't a call changes nothing.

### What is printed
- With no `calls` line, a kept box counts as a box for its port. A port that's refused for having no box can be billed by adding a `calls` line.
- Boxes are listed in the plan's order. A heading only mentions loading where there is some.
- `count` and `compare` end with "Kept on board" only if a box for the port asked is kept. One that's a restow is still in that list.
- Only extra lifts are traced. A trace has its lines for leaving cargo first, and then those for loads, which begin "will be over". A line names up to three containers of cargo, or all of them with `--all`.
- A route to a load may go through other loads, but not through cargo that has left. Any route may go through a kept box that's in the way.
- `voyage` counts the boxes that are left after the last call, kept ones included. It gives a repeated restow's ports in calling order.
- `count`, `compare` and `voyage` print the warning after the bill, and not if the bill couldn't be written. It counts the whole plan's boxes and loads, whichever port is asked for, and names the first in the plan's order. Deck boxes aren't checked, since outer rows often stand beside the covers.
- In `trial`, `--all` implies `--trace`. It refuses to start if its seeds would count past 4294967295, the last that `make` takes.
- On a made-up ship, each box stands on the floor, on a box of its own length or, if it's long, on two short ones.
