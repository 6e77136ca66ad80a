#!/bin/sh
# Runs the built program, with its Go module, on the largest made-up ships.
set -e
size='--bays 250 --rows 99 --tiers 9'

"$PROGRAM" make $size > plan
"$PROGRAM" count plan --port NLRTM > bill
awk '/^  /{ print $1 }' bill | sort > billed
"$PROGRAM" compare plan --port NLRTM --all > compared
awk '$1 == "box" && $4 == "NLRTM" { print $2 }' plan | sort > leaving

# Nothing is billed twice, and nothing that leaves is billed.
test -s billed
test -z "$(uniq -d billed)"
test -z "$(comm -12 billed leaving)"

# The old count and the traced lifts add up to the bill.
old=$(sed -n 's/^Old count: //p' compared | tr -d ,)
traced=$(grep -A1 '^  C' compared | grep -c '^    is over ')
test $((old + traced)) -eq "$(wc -l < billed)"

# The printed totals are those of the plan. On a made-up ship each box in a hold is under just one
# cover, so the covers to lift are those straight over cargo.
covers=$(awk '
  $1 == "cover" { n = split($4, rows, ","); for (i = 1; i <= n; i++) cover[int($3 / 4), rows[i] + 0] = $2 }
  $1 == "box" && $4 == "NLRTM" && $3 % 100 < 80 { print cover[int($3 / 40000), int($3 / 100) % 100] }
' plan | sort -u | wc -l)
heading="NLRTM: $(($(wc -l < leaving))) containers leaving $((covers)) hatch covers to lift"
test "$(head -n 2 bill | tr -d ,)" = "$heading
Restows: $((old + traced))"
test "$(head -n 4 compared | tr -d ,)" = "$heading
Old count: $old
New count: $((old + traced))
Extra lifts: $traced"

"$PROGRAM" make $size --plain | "$PROGRAM" compare - --port NLRTM > compared
grep -qx 'Extra lifts: 0' compared

# Numbering the deck from 72, and saying so on the last line, changes only the positions.
awk '$1 == "box" && $3 % 100 >= 80 { $3 = sprintf("%07d", $3 - 10) } { print }' plan > lowered
echo 'deck 72' >> lowered
"$PROGRAM" count lowered --port NLRTM > lowered_bill
awk '/^  /{ $0 = sprintf("  %s at %06d", $1, $3 % 100 >= 80 ? $3 - 10 : $3) } { print }' bill |
  cmp - lowered_bill
