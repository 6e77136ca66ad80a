# Notes

## Open questions
- **Where does the deck begin?** The spec doesn't say how positions are numbered. We use the usual bay, row and tier, with tiers from 80 up on deck. Some very large ships number their decks from 72, and such a plan has to be renumbered first, or its lowest deck tiers are taken for the hold.
- **Is lifting a hatch cover billed?** We take it that it isn't, since the spec bills containers. Covers are reported beside the count.
- **Did the old routine look up through a hatch cover?** We take it that it did. Its stack is everything with one bay number and one row, in the hold and on deck.
- **Must the counts agree over a hold that has no cover?** Only while nothing comes up from under the stack. Otherwise we take its hatch as open, though there's no cover to lift. So a long box at 020182 is an extra lift over uncovered cargo at 010102, since leaving it there would break rule 3.
- **Should a plan have to show that it's whole?** Today it needn't. An empty one, as from a pipe whose writer failed, has no restows. One that's cut off inside its last port, as in `box B 010184 NLR`, has that box billed at NLRTM if it's over cargo. A closing line or a count of boxes would catch both, but every plan would need one.
- **Should there be a limit on a cover's size, or on how many share a stack?** There's none. Each trace searches all that's lifted beneath its restow, so `compare` is slow on ships that couldn't be built: seconds for one cover over 10,000 boxes, or for 200 covers that each span every bay and row. `count` isn't slowed in that way. A limit would refuse such plans.

## Rules that must always hold
1. A container is billed once, however many others it blocks.
2. Cargo leaving at this port is never billed as a restow.
3. Nothing is left in the way: once the billed containers and the opened covers are off, nothing that stays is over anything that's lifted.
4. Nobody pays for a needless lift: every restow can be traced down to cargo that leaves here.
5. The old and new counts agree on deck stacks of equal-length boxes when no hatch needs opening. That goes for each such stack whose own hatch stays shut, whatever happens elsewhere on the ship.
6. Whatever the old count billed, the new one bills too, so the extra lifts are the whole difference.

## Other rules
- Ids, cover names and ports have letters, digits, `-` and `_`. They're compared and printed in capitals.
- A plan's lines end with LF or CR LF. Any other line break between its words, such as CR alone, is a mistake, even in a comment.
- A plan is refused at its first mistake, and nothing is counted. Mistakes include a name that's used twice, even by a box and a cover, and two boxes in one place.
- A plan is refused if two long boxes in one row overlap by half, as in bays 02 and 04, unless one is on deck and the other in the hold. They couldn't be stacked, and they would break rule 5.
- A gap in a stack, an odd tier and a short box on a long one are all accepted. A box is in the way of all that's below it, even across a gap.
- A hold that no cover closes is open, so its stacks carry straight on above the deck.
- A stack may be on, or under, several covers. Lifting any of them clears the deck stack, and reaching the hold stack lifts them all.
- An even bay in a cover's range stands for both of its odd bays. A row that it lists twice counts once.
- A port with no cargo on board isn't a mistake. It has 0 containers leaving and no restows.
- A trace names each container of blocked cargo once, by a shortest route. In `trial`, `--all` implies `--trace`.
- `trial` refuses to start if its seeds would count past 4294967295, the last that `make` takes.
