# Notes

## Rules that must always hold
These hold wherever the deck begins, and at each call of a voyage, where its loads are also cargo to be reached.

1. A container is billed once, however many others it blocks.
2. Cargo leaving at this port is never billed as a restow.
3. Nothing is left in the way: once the billed containers and the opened covers are off, nothing that stays is over anything that's lifted.
4. Nobody pays for a needless lift: every restow can be traced down to cargo that leaves here.
5. The old and new counts agree on deck stacks of equal-length boxes when no hatch needs opening. That goes for each such stack whose own hatch stays shut, whatever happens elsewhere on the ship.
6. Whatever the old count billed, the new one bills too, so the extra lifts are the whole difference.
7. Moving the `deck` line and every deck box up or down by the same number of tiers, with the hold still beneath them, changes nothing but the positions that are printed.
8. No box is lost or made up. Each is on board from its start until its own port, and leaves there once, unless it's kept. It's billed only at calls where it both arrives and sails.
9. A kept box never leaves, and nothing is lifted only to unload it. Keeping it doesn't change where any other box leaves.
10. A bill comes with the warning exactly when a hold box lacks a cover.

## Other rules
- Ids, cover names and ports have letters, digits, `-` and `_`. They're compared and printed in capitals.
- A plan's lines end with LF or CR LF. Any other line break between its words, such as CR alone, is a mistake, even in a comment.
- A position whose bay and tier are both 00 is refused for its tier. `deck 00` has its own message, which also gives the range.
- A plan is refused at its first mistake, and nothing is counted. Mistakes include a name that's used twice, even by a box and a cover or by a box that has left and a load, and two boxes in one place at one time.
- A stray line break anywhere in a `calls` line is a mistake of that line, and so comes ahead of the other lines'. One in a `deck` line that's otherwise good waits its turn among them.
- A `load` line's names, position and ports are checked in line order. Only whether it fits waits until the end, and then the load's line is reported, even if the box in its way comes later in the plan.
- If several boxes are in a load's way, its refusal names one of them, and only gives a `keep` line for that one.
- A plan with only `keep` lines is refused for its first one, and not as empty.
- A `calls` line alone doesn't keep a plan from being empty. A plan that has a mistake or is empty is refused as such, ahead of a `--port` that isn't a call or has no box, or a missing `calls` line.
- A plan is refused if two long boxes that are on board together in one row overlap by half, as in bays 02 and 04, unless one is on deck and the other in the hold. They couldn't be stacked, and they would break rule 5.
- A gap in a stack, an odd tier and a short box on a long one are all accepted. A box is in the way of all that's below it, even across a gap.
- Lifting a cover is reported beside the count, and isn't billed.
- The old count looks up through a cover. Its stack is everything with one bay number and one row, in the hold and on deck.
- The warning is printed after the bill, and not if the bill couldn't be written.
- A hold with no cover is accepted with that warning, and its stacks carry straight on above the deck. Its hatch is open when something comes up from it, so a long box at 020182 is an extra lift over uncovered cargo at 010102.
- A stack may be on, or under, several covers. Lifting any of them clears the deck stack, and reaching the hold stack lifts them all.
- An even bay in a cover's range stands for both of its odd bays. A row that it lists twice counts once.
- A call with no cargo on board isn't a mistake. It has 0 containers leaving, and no restows unless something loads there.
- A load needs nothing beneath it, and may go under boxes that are on board or that load at the same call. A cover over it is lifted, even on an empty ship.
- A trace names each container of blocked cargo once, by a shortest route. A route to a load may go through other loads, but not through cargo that has left. Any route may go through a kept box that's in the way. In `trial`, `--all` implies `--trace`.
- `trial` refuses to start if its seeds would count past 4294967295, the last that `make` takes.
