# Reviews

## 2027-01-08, at 1290d52
**No bug found.**

### What was tried
All of it was on the built program.
- 4,000 random plans against a separate model, written for this review. They mixed lengths, overlapping covers, decks from 1 to 99, bays up to 999, voyages, loads and `keep` lines, in any order, with comments and CR LF. All 3,211 good ones had the right `count`, `compare --all` (with shortest routes) and `voyage`. All 789 bad ones were refused at the right line.
- The 24 given cases.
- Odd text: stray line breaks and bytes, UTF-16, a byte order mark in the middle, huge and signed numbers, a box and a port named `keep`, a plan given twice, a bill piped back in, and plans cut short.
- Odd files: a folder, a missing file, links to the plan and to the program, a pipe, and closed input and output.
- Size: `voyage` takes 1 s for 40 calls and about 100,000 boxes. With every place that a position can name filled (4,950,000 boxes), `compare` takes 15 s and 3.8 GB.

### For the owner to decide
README.md or NOTES.md names each of these, so none is counted as a bug. In the plans, ` / ` separates lines.

1. **A kept box can be billed at its own port.** `box CARGO 020182 NLRTM / box HELD 020184 NLRTM / keep HELD` bills HELD as a restow at NLRTM, in both counts. Without the `keep` line it bills nothing. The ticket says that there's "no lift of it to bill", but CARGO can't come off unless HELD is lifted. It's the same for a kept box on a cover that opens, or over a load. This is the open question in NOTES.md, and it will be common, since a port's boxes are stacked together. Should that lift be billed?
2. **One kept box can stop every bill of a voyage.** `calls A B / box HELD 020182 B / load W 020182 B C / keep HELD` is refused with "line 3: W at 020182 overlaps HELD at 020182", even for `--port A`. So the planner has to move the load before anything is billed, and the message doesn't say that the `keep` line is why. Should it say so?
3. **A mistyped port gives a wrong bill, with exit 0.** `box A 020182 NLRTM / box B 020184 DEHAM` with `--port NLRMT` bills 0, where NLRTM's bill is 1. And in `calls NLRTM DEHAM / box A 020182 NLRTM / box B 020184 NLRMT`, B is billed at NLRTM and never leaves. Should a port that has no cargo, or isn't a call, get a warning?
4. **A plan that's cut short can lose more than boxes.** The owner has accepted that a cut may go unnoticed, but README.md only speaks of `box` lines. `box C1 020182 A / box T 020184 B / box C12 020282 A / keep C12` bills 1 at A. Without its last character it keeps C1 and bills 0, with exit 0. A last line of `deck 82` that's cut to `deck 8` is accepted too. Is that still acceptable?
5. **A deck that begins above 80 is misread if the `deck` line is forgotten.** `cover H 02 01,03 / box A 020180 X / box B 020382 Y` bills 0 and lifts no cover at X, with no warning. With `deck 82` it bills 1 and lifts the cover. Should a box at tier 80 need a `deck` line?
6. **Huge covers can make `compare` take longer than the "seconds" in NOTES.md.** It took 85 s for the boxes of `make --seed 7 --bays 24 --rows 23 --tiers 9` with 200 covers that each span the ship. One cover over 12,672 leaving boxes, with 6,912 extra lifts on it, took 13 s, and under 1 s with a cover for each 40-foot bay. No real ship has such covers, so this only matters if plans come from strangers.
