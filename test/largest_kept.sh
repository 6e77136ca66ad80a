#!/bin/sh
# Runs the built program on the largest made-up ship, with boxes kept on board.
set -e
"$PROGRAM" make --bays 250 --rows 99 --tiers 9 > plan

# Keeping every third box is like giving it a made-up port, apart from the list.
awk '$1 == "box" && NR % 3 == 0 { print "keep", tolower($2) } { print }' plan > kept
awk '$1 == "box" && NR % 3 == 0 { $4 = "NOWHERE" } { print }' plan > rerouted
awk '$1 == "box" && NR % 3 == 0 && $4 == "NLRTM" { print "  " $2, "at", $3 }' plan > listed
"$PROGRAM" compare rerouted --port NLRTM > expected
echo "Kept on board: $(($(wc -l < listed)))" | cat - listed >> expected
"$PROGRAM" compare kept --port NLRTM | sed '/^Kept on board/s/,//g' | cmp - expected

# With every box kept, nothing leaves and nothing is lifted.
echo 'calls NLRTM DEHAM GBFXT BEANR FRLEH' > voyage
awk '{ print } $1 == "box" { print "keep", $2 }' plan >> voyage
"$PROGRAM" voyage voyage | tr -d , > totals
grep -Eqx 'Total( +0){6}' totals
grep -qx "Still on board: $(($(grep -c '^box ' plan)))" totals
