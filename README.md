# Restows
Counts *restows*: the containers that are lifted off a ship and put back, to reach cargo beneath them.

The terminal's older Go module, in legacy/, only looks straight up each stack. This command keeps that module's position decoder and replaces its count. It follows long boxes that rest across two short ones, and hatch covers that carry several stacks. The rule is that **a container or a cover is lifted if it leaves at this port, or if any part of it is over something that's lifted.** A container that's lifted and doesn't leave is a restow.

## Running it
You need Go 1.23 or later and a C compiler. `stet build` writes tmp/main, and the folder tmp/main.foreign, which has to stay beside it.

    $ tmp/main compare examples/bay.plan --port NLRTM
    NLRTM: 3 containers leaving, 1 hatch cover to lift
    Old count: 2
    New count: 4
    Extra lifts: 2
      SHOES at 020382
        is over cover STARBOARD, which is over COFFEE at 020102
      CHAIRS at 020284
        is over TEA at 010282, RICE at 030282

A line of a trace names up to three containers of cargo, or all of them with `--all`.

| To | Run |
|-|-|
| List the restows to bill | `tmp/main count examples/bay.plan --port NLRTM` |
| Compare both counts on ten made-up ships | `tmp/main trial` |
| Trace those ships' extra lifts too | `tmp/main trial --trace` |
| See the counts agree, with equal lengths and hatches shut | `tmp/main trial --plain` |
| Print a made-up ship's plan | `tmp/main make --seed 7 --bays 24 --rows 23 --tiers 9` |

Each command has `--help`. The exit code is 1 for a mistake in a plan, and 2 for a wrong option or a failure to read or write.

## Plans
A plan is a text file, or `-` for standard input. Its lines can be in any order, and `#` begins a comment.

    cover H1 01-03 01,03     # its name, its bay or range of bays, and its rows
    box COFFEE 020102 NLRTM  # its id, its position, and the port where it leaves

A position is a bay (two or three digits), a row (two) and a tier (two). A 20-foot box has an odd bay. A 40-foot box has an even one, and fills the odd bays on both sides, so 02 is 01 and 03. Tiers from 80 up are on deck. A cover closes the hold, and carries the deck stacks, in its bays and rows.

## How far to trust it
**Proved,** of the new count, for every ship and port (src/count.stet and src/laws.stet):
- It finds exactly the restows and covers that the rule above gives.
- No container is counted twice, and none that leaves at this port is a restow.
- Nothing that's left on board is over anything that's lifted.
- No container is a restow unless some cargo leaves from a lower tier.
- It includes all that the old *rule* bills. It includes nothing more if all of this port's cargo is on deck, and no deck stack mixes lengths.

**Checked on every comparison:** the Go code bills no container twice, and none that the new count doesn't. Otherwise the command stops. Each position from Go is checked to be in range.

**Only tested:** that the Go code follows the old rule and decodes positions correctly, reading and writing plans, refusing two boxes in one place, picking out and tracing the extra lifts, the made-up ships, and all that's printed.
