# Restows
A terminal bills for *restows*, which are the containers that it lifts off a ship and puts back, to reach cargo beneath them. This program reads a ship's stowage plan and lists the restows at a port.

The terminal's older count, a Go module in legacy/, only looks straight up each stack. The new count also follows long boxes that rest across two short ones, and hatch covers that carry several stacks. Its rule is that **a container or a cover is lifted if it leaves at this port, or if any part of it is over something that's lifted.** A container that's lifted and doesn't leave is a restow.

## Billing a port
You need Go 1.23 or later and a C compiler. Run `stet build`, which writes the program to tmp/main. The folder tmp/main.foreign has to stay beside it. Then give `count` a plan and a port:

    $ tmp/main count examples/bay.plan --port NLRTM
    NLRTM: 3 containers leaving, 1 hatch cover to lift
    Restows: 4
      PAPER at 020104
      TOYS at 020182
      SHOES at 020382
      CHAIRS at 020284

The bill is for those four containers. A port that the plan gives no reason to call at is refused, since it's probably mistyped.

Some holds really are open, but a forgotten cover lowers the bill. So if any part of a box in the hold is under no cover, the bill comes with a warning on standard error:

    restows: warning: hold boxes with no cover: 1, first TEA at 020302

The exit code is 0 for a bill, even with that warning. It's 1 for a plan that's refused, and 2 for a wrong option or a failure to read or write.

## Writing a plan
A plan is a text file, or `-` for standard input. It has six kinds of line, which can come in any order, and `#` begins a comment.

| Line | What it says |
|-|-|
| `box COFFEE 020102 NLRTM` | The box COFFEE is on board at position 020102, and leaves at NLRTM. |
| `cover H1 01-03 01,03` | The cover H1 closes the hold, and carries the deck stacks, in bays 01 to 03 of rows 01 and 03. It could also name a single bay. |
| `deck 72` | Tier 72 and those above it are on deck. Without this line, the deck begins at 80. |
| `calls NLRTM DEHAM` | The plan is a voyage that calls at these ports, in order. Its `box` lines are the ship as it arrives at the first. |
| `load WINE 020102 DEHAM USNYC` | The box WINE comes aboard at the call DEHAM, goes to position 020102, and leaves at USNYC. |
| `keep COFFEE` | The port of this box or load won't take it, so it stays on board. |

A position is a bay of two or three digits, then a row of two and a tier of two. A 20-foot box has an odd bay. A 40-foot box has an even one, and fills the odd bays on both sides, so 02 fills 01 and 03.

A plan with a mistake is refused, with the line's number and the reason, and nothing is billed. NOTES.md has the finer rules, and the order in which mistakes are reported.

## Its other jobs
Each command has `--help`.

**`compare` runs both counts,** and traces each lift that the old one missed down to the cargo that it blocks.

    $ tmp/main compare examples/bay.plan --port NLRTM
    NLRTM: 3 containers leaving, 1 hatch cover to lift
    Old count: 2
    New count: 4
    Extra lifts: 2
      SHOES at 020382
        is over cover STARBOARD, which is over COFFEE at 020102
      CHAIRS at 020284
        is over TEA at 010282, RICE at 030282

**On a voyage, loading is billed too,** since whatever is over a load's place has to come off.

    $ tmp/main compare examples/voyage.plan --port DEHAM
    DEHAM: 1 container leaving, 1 loading, 1 hatch cover to lift
    Old count: 0
    New count: 1
    Extra lifts: 1
      SHOES at 020382
        will be over cover H, which is over WINE at 020102

**`voyage` totals both counts for every call.** It refuses a plan that has no `calls` line.

    $ tmp/main voyage examples/voyage.plan
    Port   Leaving  Loading  Covers  Old  New  Extra
    NLRTM        1        0       1    1    2      1
    DEHAM        1        1       1    0    1      1
    GBFXT        1        0       0    0    0      0
    Total        3        1       2    1    3      2
    Still on board: 1
    Restowed more than once: 1
      SHOES at 020382: NLRTM, DEHAM

**A `keep` line leaves a box on board.** No way is cleared to a kept box, though it's a restow if it's in the way of other cargo. This example adds the line after a line break, in case the plan doesn't end with one.

    $ printf '\nkeep COFFEE\n' | cat examples/bay.plan - | tmp/main count - --port NLRTM
    NLRTM: 2 containers leaving, 0 hatch covers to lift
    Restows: 1
      CHAIRS at 020284
    Kept on board: 1
      COFFEE at 020102

**`trial` compares both counts on ten made-up ships,** and `--trace` traces their extra lifts. With `--plain`, the ships have equal lengths in each stack and no hatch to open, so the counts agree. `make` prints a made-up ship's plan, as in `tmp/main make --seed 7 --bays 24 --rows 23 --tiers 9`.

## Limits
These mistakes may go unnoticed, and give a wrong bill:
- The `calls` line is forgotten. Every port is then billed as the first, with the boxes that have left still on board.
- The `deck` line is wrong, or it's forgotten for a deck that begins above 80 or below 50. Any `deck` line turns off the check that refuses a box at a tier from 50 to 79.
- A box's port is mistyped, so the box stays on board.
- The plan, or any line of it, is cut short. A plan has no closing line, so boxes after the cut are left out, and `box B 010184 NLR`, `keep C1` or `deck 8` may be taken as written.
- A row is left out of a cover, and no box in the hold is left uncovered by that.

Tiers stop at 99. `0201100` is refused for its tier 00, but `0201102` is read as bay 20, row 11, tier 02.

A second call at a port needs another name, such as NLRTM-2.

Covers have no limit on their size or number, but huge ones can make `compare` take minutes.

## What is proved
The proofs hold for every ship, deck and port, and at each call of a voyage. Here *cargo* means the boxes that leave at the port, on the ship as it arrives, and those that load, on the ship as it sails. One thing *blocks* another if it's over it, or over something that blocks it.

- **The bill follows the rule.** A cover, or a container that stays, is lifted exactly when it blocks some cargo, so nothing is left in the way and no lift is needless. Nothing is counted twice, and cargo is never a restow. Moving the deck and its boxes up or down together, with the hold still beneath them, changes no lift.
- **The new count bills all that the old rule does,** which is each box that stays and is straight above cargo. They agree on any deck stack of equal lengths whose own hatch stays shut, and so on the whole ship if all the cargo is on deck and no deck stack mixes lengths. The extra lifts are exactly the restows that aren't in the old count's list.
- **Every restow has a trace,** which finds all the cargo that it blocks, once each, and nothing else. Each step is on board and over the next, and no route has fewer steps.
- **No box is lost or made up.** Each is on board from its start until its own port, or to the end if it's kept or its port isn't a call. It's counted as loading or leaving exactly where it does so, and is only billed where it both arrives and sails.
- **A kept box never leaves.** No trace ends at it as leaving cargo, and nothing is lifted only to unload it. A port's list of kept boxes has exactly those for that port, once each.
- **What a plan lists is added as given, and is refused only for a reason.** Once its line has been read, a box, load or cover is refused exactly when its name is taken, it clashes with a box that's on board at the same time, or it's a load that doesn't come aboard at a call or is for that call or an earlier one. A call is refused exactly when it's a repeat.
- **The warning comes with a bill exactly when a box in the hold lacks a cover,** and exactly those boxes are found. A command that fails prints no warning.
- **A port is accepted exactly when it's a call** or, with no `calls` line, when the plan has a box for it or no boxes at all.

The proofs begin once a plan's words have been read into a deck, calls, boxes, loads, covers and the ids to keep. They say nothing of the words that are printed, or of how long anything takes. They don't see into Go, so they cover the old rule and not the old code.

Adding a box, load or cover, checking that loads fit, finding what's on board at a call, the new count and the search for a trace are proved never to panic. The other proofs say that an answer is right if one is given.

Three things are checked as the program runs, and the command stops if one fails. Each position from Go has to be in range. Wherever the old count is run, it may bill no container twice, and none that the new one doesn't, so it and the extra lifts add up to the new count. A plan has to have a box, a load or a cover, and it's proved that reading one can't skip that check.

## What is only tested
- The Go code gets the right containers, takes no kept box for leaving cargo, follows the old rule and decodes positions correctly.
- Plans are read and written correctly, with their names in capitals, and their `deck`, `calls` and `keep` lines are found. A refusal is for the right mistake or load, and gives the right line and reason.
- `--port` picks the right call, and boxes are listed in the plan's order. `voyage` adds up the calls and finds the repeated restows as a slow model does.
- Moving the deck changes nothing but the positions in the old count, the traces and the rest of the output.
- A made-up ship could be stowed, with one cover for each stack and each box properly supported. With `--plain`, the counts agree.
- The options, the exit codes and all that's printed are right, including the warning's words and the trace beneath each extra lift. The examples above that begin with `$` are run as shown.
