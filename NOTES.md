# Notes

## Open questions
- **Where does the deck begin?** The spec doesn't say how positions are numbered. We use the usual bay, row and tier, with tiers from 80 up on deck. Some very large ships number their decks from 72, and such a plan has to be renumbered first, or its lowest deck tiers are taken for the hold.
- **Is lifting a hatch cover billed?** We take it that it isn't, since the spec bills containers. Covers are reported beside the count.
- **Did the old routine look up through a hatch cover?** We take it that it did. Its stack is everything with one bay number and one row, in the hold and on deck.

## Rules that must always hold
1. A container is billed once, however many others it blocks.
2. Cargo leaving at this port is never billed as a restow.
3. Nothing is left in the way: once the billed containers and the opened covers are off, nothing that stays is over anything that's lifted.
4. Nobody pays for a needless lift: every restow can be traced down to cargo that leaves here.
5. The old and new counts agree on deck stacks of equal-length boxes when no hatch needs opening.
6. Whatever the old count billed, the new one bills too, so the extra lifts are the whole difference.
