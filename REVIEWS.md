# Reviews

## 2027-01-08, at 1290d52
**No bug found.**

### What was tried
All of it was on the built program.
- 4,000 random plans against a separate model, written for this review. They mixed lengths, overlapping covers, decks from 1 to 99, bays up to 999, voyages, loads and `keep` lines, in any order, with comments and CR LF. All 3,211 good ones had the right `count`, `compare --all` (with shortest routes) and `voyage`. All 789 bad ones were refused at the right line.
- The 24 given cases.
- Odd text: stray line breaks and bytes, UTF-16, a byte order mark in the middle, huge and signed numbers, a box and a port named `keep`, a plan given twice, a bill piped back in, and plans cut short.
- Odd files: a folder, a missing file, links to the plan and to the program, a pipe, and closed input and output.
- Size: `voyage` takes 1 s for 40 calls and about 100,000 boxes. With every place that a position can name filled (4,950,000 boxes), `compare` takes 15 s and 3.8 GB.

### For the owner to decide
README.md or NOTES.md names each of these, so none is counted as a bug. In the plans, ` / ` separates lines.

1. **A kept box can be billed at its own port.** `box CARGO 020182 NLRTM / box HELD 020184 NLRTM / keep HELD` bills HELD as a restow at NLRTM, in both counts. Without the `keep` line it bills nothing. The ticket says that there's "no lift of it to bill", but CARGO can't come off unless HELD is lifted. It's the same for a kept box on a cover that opens, or over a load. This is the open question in NOTES.md, and it will be common, since a port's boxes are stacked together. Should that lift be billed?
2. **One kept box can stop every bill of a voyage.** `calls A B / box HELD 020182 B / load W 020182 B C / keep HELD` is refused with "line 3: W at 020182 overlaps HELD at 020182", even for `--port A`. So the planner has to move the load before anything is billed, and the message doesn't say that the `keep` line is why. Should it say so?
3. **A mistyped port gives a wrong bill, with exit 0.** `box A 020182 NLRTM / box B 020184 DEHAM` with `--port NLRMT` bills 0, where NLRTM's bill is 1. And in `calls NLRTM DEHAM / box A 020182 NLRTM / box B 020184 NLRMT`, B is billed at NLRTM and never leaves. Should a port that has no cargo, or isn't a call, get a warning?
4. **A plan that's cut short can lose more than boxes.** The owner has accepted that a cut may go unnoticed, but README.md only speaks of `box` lines. `box C1 020182 A / box T 020184 B / box C12 020282 A / keep C12` bills 1 at A. Without its last character it keeps C1 and bills 0, with exit 0. A last line of `deck 82` that's cut to `deck 8` is accepted too. Is that still acceptable?
5. **A deck that begins above 80 is misread if the `deck` line is forgotten.** `cover H 02 01,03 / box A 020180 X / box B 020382 Y` bills 0 and lifts no cover at X, with no warning. With `deck 82` it bills 1 and lifts the cover. Should a box at tier 80 need a `deck` line?
6. **Huge covers can make `compare` take longer than the "seconds" in NOTES.md.** It took 85 s for the boxes of `make --seed 7 --bays 24 --rows 23 --tiers 9` with 200 covers that each span the ship. One cover over 12,672 leaving boxes, with 6,912 extra lifts on it, took 13 s, and under 1 s with a cover for each 40-foot bay. No real ship has such covers, so this only matters if plans come from strangers.

## 2027-01-08, at c96a4c7
**No bug found.** The code is the same as in the review above, so this one looked elsewhere.

### What was tried
All of it was on the built program.
- 999 random voyages on made-up ships, with loads and kept boxes. A simulated crane dug down to each job and put everything back. At all 3,968 calls it moved just the billed boxes, and as many covers as were reported.
- Each of those voyages run backwards, with loading and leaving swapped, gave the same counts. Each call gave the same `compare --all` when the voyage was begun there.
- 1,000 made-up ships of random seeds and sizes: `trial` agrees with `make` piped into `compare`, and a short trace is the `--all` one cut to three names.
- "A plan that's accepted today gets the same answers": those ships against builds from before the `deck`, voyage and `keep` tickets, and the voyages against the last of those. There was no difference.
- 89 control, space and invisible characters, in six places on each kind of line. All 4,272 plans gave the same bill, or were refused at the right line. An id and a position of 30 MB were handled too.
- Options at and past their limits, and file names with spaces, dashes, stray bytes, or `..` after a link.
- The Go process and the machine: no environment, one core, busy cores, 32 runs at once, slow and non-blocking pipes, signals, a missing main.foreign, and the Go process killed in mid-run. None gave a wrong bill or left a process behind. Under `ulimit -f 100` the program panics at its first call to Go, saying "too many open files". `ulimit -f 1000` is enough for the largest made-up ship, so that isn't counted.
- Length: `voyage` takes 7 s for 100 calls and 256,000 boxes, and 38 s for 300 calls and 753,000. `trial --ships 30000` takes 11 s and 17 MB.

### For the owner to decide
The six above still stand. These follow the rules in README.md and NOTES.md too, so none is counted as a bug. "The big ship" is that of `make --seed 7 --bays 24 --rows 23 --tiers 9`, whose bill at NLRTM is 511 restows and 47 covers. All but 11 exit with 0 and give no warning.

7. **A forgotten `calls` line bills boxes that have already left.** At DEHAM the big ship is billed 3,035, where 289 are due with `calls NLRTM DEHAM GBFXT BEANR FRLEH`. Nothing in the bill says that DEHAM was taken as the first port. Should it?
8. **A forgotten cover, or a row left out of one, lowers the bill.** Without its `cover` lines the big ship is billed 309. `cover H 02 01 / box A 020102 X / box B 020382 Y` bills 0 at X, and with rows `01,03` it bills 1. The owner has accepted a hold with no cover. Should a plan that has some covers get a warning for a stack that has none?
9. **Any `deck` line turns off the check for tiers 50 to 79, even a wrong one.** With its deck tiers lowered by 10 and the line `deck 80`, the big ship is billed 432 restows and 119 covers, which is the wrong bill that the `deck` ticket was written about. That ticket asks for `deck 80` to be accepted. Should the message that asks for a `deck` line suggest the tier?
10. **A tier of 100 or more is read as another place.** A stack that starts at 82 reaches 100 at its tenth box. `0201100` is refused, with "tiers are numbered from 01". But `0201102`, meant as bay 02, row 01, tier 102, is taken for bay 20, row 11, tier 02. So `box A 020198 X / box B 0201102 Y` bills 0 at X. Do any of the terminal's ships number their tiers that high?
11. **A round trip can't be one voyage.** `calls A B A` is refused, as the ticket asks, and so is a load for a port that the ship has called at and will come back to. The planner has to give the second call another name, or split the plan. Is that acceptable?
12. **README.md's way to add a `keep` line can lose it.** If a plan's last line has a comment and no line ending, `echo 'keep A' | cat plan -` puts the new line inside that comment. `box A 020182 X / box B 020184 Y / # end of plan` then bills 1 at X, where 0 is due, and the only sign is that there's no "Kept on board" list. Should the example begin with a line break?
