#!/bin/sh
# Runs the built program, with its Go module, on the largest made-up ships.
set -e
size='--bays 250 --rows 99 --tiers 9'

"$PROGRAM" make $size > plan
"$PROGRAM" count plan --port NLRTM | awk '/^  /{ print $1 }' | sort > billed
"$PROGRAM" compare plan --port NLRTM --all > compared
awk '$1 == "box" && $4 == "NLRTM" { print $2 }' plan | sort > leaving

# Nothing is billed twice, and nothing that leaves is billed.
test -s billed
test -z "$(uniq -d billed)"
test -z "$(comm -12 billed leaving)"

# The old count and the traced lifts add up to the bill.
old=$(sed -n 's/^Old count: //p' compared | tr -d ,)
traced=$(grep -A1 '^  C' compared | grep -c '^    is over ')
test $((old + traced)) -eq "$(wc -l < billed)"

"$PROGRAM" make $size --plain | "$PROGRAM" compare - --port NLRTM > compared
grep -qx 'Extra lifts: 0' compared
