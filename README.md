# Restows
Counts *restows*: the containers that are lifted off a ship and put back, to reach cargo, or a place for cargo, beneath them.

The terminal's older Go module, in legacy/, only looks straight up each stack. This command keeps that module's position decoder and replaces its count. It follows long boxes that rest across two short ones, and hatch covers that carry several stacks. The rule is that **a container or a cover is lifted if it leaves at this port, or if any part of it is over something that's lifted.** A container that's lifted and doesn't leave is a restow. On a voyage, loading is billed too.

## Running it
You need Go 1.23 or later and a C compiler. `stet build` writes tmp/main, and the folder tmp/main.foreign, which has to stay beside it.

    $ tmp/main compare examples/bay.plan --port NLRTM
    NLRTM: 3 containers leaving, 1 hatch cover to lift
    Old count: 2
    New count: 4
    Extra lifts: 2
      SHOES at 020382
        is over cover STARBOARD, which is over COFFEE at 020102
      CHAIRS at 020284
        is over TEA at 010282, RICE at 030282

A line of a trace names up to three containers of cargo, or all of them with `--all`.

| To | Run |
|-|-|
| List the restows to bill | `tmp/main count examples/bay.plan --port NLRTM` |
| Total both counts for every call of a voyage | `tmp/main voyage examples/voyage.plan` |
| Compare both counts on ten made-up ships | `tmp/main trial` |
| Trace those ships' extra lifts too | `tmp/main trial --trace` |
| See the counts agree, with equal lengths and hatches shut | `tmp/main trial --plain` |
| Print a made-up ship's plan | `tmp/main make --seed 7 --bays 24 --rows 23 --tiers 9` |

Each command has `--help`. The exit code is 1 for a plan that has a mistake or is empty, or has no `calls` line for `voyage`, and 2 for a wrong option or a failure to read or write.

## Plans
A plan is a text file, or `-` for standard input. Its lines can be in any order, and `#` begins a comment. There are three more kinds of line, for voyages and kept boxes, which are given below.

    deck 72                  # the lowest tier on deck, if that isn't 80
    cover H1 01-03 01,03     # its name, its bay or range of bays, and its rows
    box COFFEE 020102 NLRTM  # its id, its position, and the port where it leaves

A position is a bay (two or three digits), a row (two) and a tier (two). A 20-foot box has an odd bay. A 40-foot box has an even one, and fills the odd bays on both sides, so 02 is 01 and 03. A cover closes the hold, and carries the deck stacks, in its bays and rows.

Tiers stop at 99. `0201100` is refused for its tier 00, but `0201102` is bay 20, row 11, tier 02.

A plan may have one `deck` line, whose tier is a number from 1 to 99, in digits. That tier and those above it are on deck, and the covers lie just beneath it. Every rule about the deck or the hold goes by that line, also for the boxes that come before it. Positions are printed as the plan numbers them.
- With no `deck` line the deck begins at 80, and a box at a tier from 50 to 79 is a mistake, since no hold is that deep. With one, even `deck 80`, those tiers are accepted.
- A `deck` line with a bad tier, or too few or too many words, is a mistake. So is a second one, even with the same tier. The first such mistake is reported ahead of any other.

A plan with no box, no load, no cover and no other mistake is refused as empty. One with only covers is an empty ship, and has no restows.

Some holds really are open, but a cover or a row that's only forgotten lowers the bill. So if any part of a box in the hold is under no cover, a `count`, `compare` or `voyage` that succeeds also prints one line on standard error, and still exits with 0:

    restows: warning: hold boxes with no cover: 1, first TEA at 020302

It counts the whole plan's boxes and loads, whichever port is asked for, and names the first in the plan's order. Deck boxes aren't checked, since outer rows often stand beside the covers.

If a plan has no `calls` line, and has boxes, but none for the port asked, `count` and `compare` refuse that port as a wrong option. A kept box counts as a box for its port, and the plan's own mistakes come first. If the port is really meant, add a `calls` line.

## Voyages
Without a `calls` line, every port is counted as if it were the first. With one, the plan is a voyage, and its `box` lines are the ship as it arrives at the first call. This is examples/voyage.plan:

    calls NLRTM DEHAM GBFXT         # one or more ports, in order, and none twice
    cover H 02 01,03
    box  COFFEE 020102 NLRTM
    box  TOYS   020182 DEHAM
    box  SHOES  020382 GBFXT
    load WINE   020102 DEHAM USNYC  # its id, its position, where it comes aboard, and where it leaves

At each call its cargo leaves, its loads come aboard in line order, and restows and covers go back where they were. Cargo for a port that isn't a call stays on board.
- A plan has one `calls` line at most. Both kinds of line may come anywhere.
- A load comes aboard at a call, and can't be for that call or an earlier one. Its names and position follow a `box` line's rules, and no id is used twice.
- A load is a mistake if it clashes with a box that's then on board, as two `box` lines can. Boxes that have left don't matter.
- The whole plan is checked, whichever port is asked for. The mistake that's reported is the first of: `deck` lines, `calls` lines, other lines in order, `keep` lines that name no box or load, and then loads that don't fit, by call and then by line.

**A call lifts all that unloading takes, on the ship as it arrives, and all that would have to come off to reach its loads, on the ship as it sails.** One lift serves both, for a box or a cover. The old count likewise looks straight up from both. A box isn't billed where it's loaded, and may be billed at several later calls.

`count` and `compare` bill the call that `--port` names, and list boxes in the plan's order. A port that isn't a call is a wrong option. The heading only mentions loading where there is some. A trace has its lines for leaving cargo first, and then those for loads, which begin "will be over".

    $ tmp/main compare examples/voyage.plan --port DEHAM
    DEHAM: 1 container leaving, 1 loading, 1 hatch cover to lift
    Old count: 0
    New count: 1
    Extra lifts: 1
      SHOES at 020382
        will be over cover H, which is over WINE at 020102

`voyage` has a row for each call. It then counts the boxes that are left after the last call, and lists those that are restowed more than once, in the plan's order, with their ports in calling order.

    $ tmp/main voyage examples/voyage.plan
    Port   Leaving  Loading  Covers  Old  New  Extra
    NLRTM        1        0       1    1    2      1
    DEHAM        1        1       1    0    1      1
    GBFXT        1        0       0    0    0      0
    Total        3        1       2    1    3      2
    Still on board: 1
    Restowed more than once: 1
      SHOES at 020382: NLRTM, DEHAM

## Keeping a box on board
When a port won't take a box, any plan, with or without a `calls` line, can say so. It may have any number of these lines, anywhere:

    keep COFFEE  # the id of a `box` or `load` line, in capitals or not

Nothing changes for that box until its own port. There it's left in its place: it isn't counted as leaving, neither count clears a way to it, and no trace ends at it. It then sails on like cargo for a port that isn't a call, and `voyage` counts it as still on board.
- There's no lift of it to bill, **unless it's in the way of cargo that does leave, or of a load.** Then it's a restow, even at its own port, like any box that stays. Both counts bill it by their usual rules, and it's still listed as kept.
- It still takes up its place, so a load that clashes with it is a mistake, for every port. If the box would have left by then, had it not been kept, the message ends with its first `keep` line, as in "(line 4 keeps COFFEE on board)".
- Keeping a box twice is the same as keeping it once. On a voyage, keeping one whose port isn't a call changes nothing.
- A `keep` line with a bad name, or too few or too many words, is a mistake in its turn among the other lines. One whose id belongs to no box or load is a mistake too. The first of those is reported after the other lines' mistakes, and before loads that don't fit.

Only where a box for the port asked is kept, `count` and `compare` end with a list of those boxes, in the plan's order. This example begins its `keep` line with a line break, in case the plan doesn't end with one.

    $ printf '\nkeep COFFEE\n' | cat examples/bay.plan - | tmp/main count - --port NLRTM
    NLRTM: 2 containers leaving, 0 hatch covers to lift
    Restows: 1
      CHAIRS at 020284
    Kept on board: 1
      COFFEE at 020102

## Limits
These mistakes may go unnoticed, and give a wrong bill:
- A forgotten `calls` line. Every port is then billed as the first, with the boxes that have left still on board.
- A forgotten `deck` line, if the deck begins above 80 or below 50.
- A wrong `deck` line, which also turns off the check for tiers 50 to 79.
- A mistyped port on a box, which then stays on board.
- A plan, or any line of it, that's cut short. A plan has no closing line, so boxes after the cut are left out, and `box B 010184 NLR`, `keep C1` or `deck 8` may be taken as written.
- A row that's left out of a cover, if no box in the hold is left uncovered by that.

A second call at a port needs another name, such as NLRTM-2.

Covers have no limit on their size or number, but huge ones can make `compare` take minutes.

## How far to trust it
**Proved of the new count,** for every ship, deck and port, and for each call of a voyage (src/count.stet, src/call.stet, src/laws.stet, src/deck_laws.stet and src/call_laws.stet). *Cargo* is what leaves, on the ship as it arrives, and what loads, on the ship as it sails.
- It finds exactly the cargo, and the restows and covers that the rules above give.
- No container or cover is counted twice, and no container that leaves or loads at this port is a restow.
- Nothing that's left on board is over anything that's lifted.
- A cover, or a container that stays, is lifted exactly when it *blocks* some cargo: it's over that cargo, or over something that blocks it.
- It bills all that the *old rule* does, which is each box that stays and is straight above cargo. It bills nothing more if all of this port's cargo is on deck, and no deck stack mixes lengths.
- It agrees with the old rule on any deck stack of equal lengths whose own hatch stays shut, whatever happens elsewhere. A hatch is shut if no cover under the stack is lifted. Where there's no cover, it's shut if nothing goes into or out of the hold beneath the stack. On a voyage, the lengths have to be equal both as the ship arrives and as it sails.
- It bills the same containers and lifts the same covers if the deck and all its boxes are moved up or down together, with the hold still beneath them.

**Proved of the comparison** (src/compare.stet, src/trace_laws.stet and src/call_laws.stet):
- The extra lifts are the restows that aren't in the old count's list, once each.
- Every restow has a trace, though only those of the extra lifts are printed. It names all the cargo that the restow blocks, once each, and nothing else. It takes `--all` to print every name.
- Each step of a route is on board and over the next, and no way down to that cargo has fewer steps.

**Proved of a ship** (src/ship.stet):
- No two boxes share an id or a place, and no two covers share a name.
- Once its line has been read, a box is refused exactly when its name is taken or it *clashes* with another. Two boxes clash if they share a place. So do two long ones in the same row that overlap by half, at any tiers, unless one is on deck and the other in the hold.
- Once its line has been read, a cover is refused exactly when its name is taken.
- All else is added as given, and the deck stays where it was.

**Proved of a voyage** (src/calls.stet, src/manifest.stet, src/voyage.stet and src/voyage_laws.stet):
- No box is lost or made up. Each is on board from its start until its own port, or to the end if it's kept or its port isn't a call.
- A box is counted as loading where it comes aboard, and as leaving at its own port unless it's kept. It's counted as neither anywhere else.
- A box is only billed at a call where it both arrives and sails.
- Once its line has been read, a call is refused exactly when it's a repeat, and a load exactly when its name is taken, it doesn't come aboard at a call, or it's for that call or an earlier one. Boxes and covers are refused as on a ship, or when a load has their name.
- After that, a voyage is refused exactly when two boxes that are on board together clash. Which load is reported is only tested.

**Proved of kept boxes,** with or without a voyage (src/call.stet, src/call_laws.stet and src/voyage_laws.stet):
- A kept box never leaves, and no trace names it as leaving cargo.
- The new count lifts nothing only to unload a kept box. Each restow and each lifted cover blocks a box that does leave, or a load. A kept box that blocks one of those is itself a restow, even at its own port.
- A port's "Kept on board" list has all the kept boxes for that port, once each, and no others.

**Proved of the commands** (src/open_holds.stet, src/plan.stet and src/main.stet):
- The boxes and loads that are found to lack a cover are exactly those in the hold with some part under no cover, in the plan's order.
- A command that reads a plan and succeeds prints a warning exactly when there's such a box. One that fails prints no warning.
- `count` and `compare` accept a port exactly when it's a call or, with no `calls` line, when the plan has a box for it or no boxes at all.

**Where the proofs stop.** They begin once a plan's lines have been read into a deck, calls, boxes, loads and covers, with the kept boxes marked, and say nothing of the words that are printed. They don't see into Go, so nothing is proved of the old count itself, only of the old rule that describes it.

These steps are proved never to panic: adding a box, a load or a cover, checking that loads fit, working out what's on board at a call, the new count, and the search for a trace. The other proofs say that an answer is right if one is given. None says how long anything takes.

**Checked as it runs:** in `compare`, `voyage` and `trial`, the Go code bills no container twice, and none that the new count doesn't, so the old count and the extra lifts add up to the new count. Each position from Go is checked to be in range. If either check fails, the command stops. Each plan is checked to have a box, a load or a cover, and it's proved that reading one can't skip that check.

**Only tested:**
- The Go code gets the right containers, takes no kept box for leaving cargo, follows the old rule and decodes positions correctly.
- Plans are read and written correctly, with their names in capitals, and a refusal gives the right line and reason. That includes finding the `deck` and `calls` lines, asking for them, marking the boxes that `keep` lines name, saying when one of those is why a load doesn't fit, and the order of mistakes.
- `--port` picks the right call, and boxes are listed in the plan's order. `voyage` adds up the calls and finds the repeated restows as a slow model does (src/voyage_model.tests).
- Moving the deck changes nothing in the old count, the traces or the rest of the output, apart from the positions.
- A made-up ship could be stowed: each stack has one cover, and each box stands on the floor, on a box of its own length or, if it's long, on two short ones. With `--plain`, the counts agree.
- The options, the exit codes and all that's printed, including the warning's count and first box, and that each extra lift is printed with its own trace. The examples above that begin with `$` are run on plans that end in various ways.
