# Restows
Counts *restows*: the containers that are lifted off a ship and put back, to reach cargo beneath them.

The terminal's older Go module, in legacy/, only looks straight up each stack. This command keeps that module's position decoder and replaces its count. It follows long boxes that rest across two short ones, and hatch covers that carry several stacks. The rule is that **a container or a cover is lifted if it leaves at this port, or if any part of it is over something that's lifted.** A container that's lifted and doesn't leave is a restow.

## Running it
You need Go 1.23 or later and a C compiler. `stet build` writes tmp/main, and the folder tmp/main.foreign, which has to stay beside it.

    $ tmp/main compare examples/bay.plan --port NLRTM
    NLRTM: 3 containers leaving, 1 hatch cover to lift
    Old count: 2
    New count: 4
    Extra lifts: 2
      SHOES at 020382
        is over cover STARBOARD, which is over COFFEE at 020102
      CHAIRS at 020284
        is over TEA at 010282, RICE at 030282

A line of a trace names up to three containers of cargo, or all of them with `--all`.

| To | Run |
|-|-|
| List the restows to bill | `tmp/main count examples/bay.plan --port NLRTM` |
| Compare both counts on ten made-up ships | `tmp/main trial` |
| Trace those ships' extra lifts too | `tmp/main trial --trace` |
| See the counts agree, with equal lengths and hatches shut | `tmp/main trial --plain` |
| Print a made-up ship's plan | `tmp/main make --seed 7 --bays 24 --rows 23 --tiers 9` |

Each command has `--help`. The exit code is 1 for a plan that has a mistake or is empty, and 2 for a wrong option or a failure to read or write.

## Plans
A plan is a text file, or `-` for standard input. Its lines can be in any order, and `#` begins a comment.

    deck 72                  # the lowest tier on deck, if that isn't 80
    cover H1 01-03 01,03     # its name, its bay or range of bays, and its rows
    box COFFEE 020102 NLRTM  # its id, its position, and the port where it leaves

A position is a bay (two or three digits), a row (two) and a tier (two). A 20-foot box has an odd bay. A 40-foot box has an even one, and fills the odd bays on both sides, so 02 is 01 and 03. A cover closes the hold, and carries the deck stacks, in its bays and rows.

A plan may have one `deck` line, whose tier is a number from 1 to 99, in digits. That tier and those above it are on deck, and the covers lie just beneath it. Every rule about the deck or the hold goes by that line, also for the boxes that come before it. Positions are printed as the plan numbers them.
- With no `deck` line the deck begins at 80, and a box at a tier from 50 to 79 is a mistake, since no hold is that deep. With one, even `deck 80`, those tiers are accepted.
- A `deck` line with a bad tier, or too few or too many words, is a mistake. So is a second one, even with the same tier. The first such mistake is reported ahead of any other.

A plan with no box, no cover and no other mistake is refused as empty. One with only covers is an empty ship, and has no restows.

A plan has no closing line, so one that's cut short may go unnoticed. Boxes after the cut are left out, and one that's cut inside its port, as in `box B 010184 NLR`, is taken to stay on board.

## How far to trust it
**Proved of the count,** for every ship, deck and port (src/count.stet, src/laws.stet and src/deck_laws.stet):
- It finds exactly the cargo that leaves, and the restows and covers that the rule above gives.
- No container or cover is counted twice, and no container that leaves at this port is a restow.
- Nothing that's left on board is over anything that's lifted.
- A cover, or a container that stays, is lifted just if it *blocks* some cargo that leaves: it's over that cargo, or over something that blocks it.
- It includes all that the old *rule* bills. It includes nothing more if all of this port's cargo is on deck, and no deck stack mixes lengths.
- On any one deck stack of equal lengths, it bills just what the old rule does if the hatch under that stack stays shut, whatever happens elsewhere. Shut means that no cover under the stack is lifted and, where there's no cover, that nothing comes up from the hold beneath it.
- It bills the same containers and lifts the same covers if the deck and all its boxes are moved up or down together, with the hold still beneath them.

**Proved of the comparison** (src/compare.stet and src/trace_laws.stet):
- The extra lifts are the restows that aren't in the old count's list, once each.
- Every restow has a trace. It names all the leaving cargo that the restow blocks, once each, and nothing else.
- Each step of a route is on board and over the next, and no way down to that cargo has fewer steps.

**Proved of a ship** (src/ship.stet):
- No two boxes share an id or a place, and no two covers share a name.
- A box is refused just if its name is taken, it overlaps another, or it's a long box that doesn't line up with another as NOTES.md requires. A cover is refused just if its name is taken. All else is added as given, and the deck stays where it was.

**Where the proofs stop.** They begin once a plan's lines have been read into a deck, boxes and covers, and end before anything is printed. They don't see into Go, so the old rule is a description of the Go count, written in Stet. The count, the search for a trace, and adding a box or a cover to a ship are proved never to panic. The other proofs cover calls that return, and none says how long anything takes.

**Checked as it runs:** on every comparison, the Go code bills no container twice, and none that the new count doesn't, so the old count and the extra lifts add up to the new count. Each position from Go is checked to be in range. If either check fails, the command stops. Each plan is checked to have a box or a cover, and it's proved that reading one can't skip that check.

**Only tested:**
- The Go code gets the right containers, follows the old rule and decodes positions correctly.
- Plans are read and written correctly, with their names in capitals, and a refusal gives the right line and reason. That includes finding the `deck` line, and asking for one.
- Moving the deck changes nothing in the old count, the traces or the rest of the output, apart from the positions.
- A made-up ship could be stowed: each stack has one cover, and each box stands on the floor, on a box of its own length or, if it's long, on two short ones. With `--plain`, the counts agree.
- The options, the exit codes and all that's printed, including that each extra lift is printed with its own trace.
