#!/bin/sh
# Runs the built program on voyages of large made-up ships.
set -e
calls='calls NLRTM DEHAM GBFXT BEANR FRLEH'

# Once NLRTM's cargo has gone, this ship has 289 restows at DEHAM, and not 3,035.
"$PROGRAM" make --seed 7 --bays 24 --rows 23 --tiers 9 > plan
"$PROGRAM" count plan --port DEHAM | grep -qx 'Restows: 3,035'
echo "$calls" | cat plan - | "$PROGRAM" count - --port DEHAM > bill
grep -qx 'Restows: 289' bill

# On the largest ship, each box that leaves has its place taken by a load.
"$PROGRAM" make --bays 250 --rows 99 --tiers 9 > plan
echo "$calls" > voyage
awk '{ print } $1 == "box" { print "load L" $2, $3, $4, "USNYC" }' plan >> voyage
"$PROGRAM" voyage voyage | tr -d , > totals
boxes=$(($(grep -c '^box ' plan)))
grep -Eq "^Total +$boxes +$boxes " totals
grep -qx "Still on board: $boxes" totals

# So the ship is always as full as it began, and DEHAM lifts what it would as the first port.
"$PROGRAM" count plan --port DEHAM > first
"$PROGRAM" count voyage --port DEHAM > bill
sed 's/ [0-9,]* loading,//; s/^  L/  /' bill | cmp - first

# The voyage's row agrees with compare, and each extra lift is traced to cargo and to a load.
"$PROGRAM" compare voyage --port DEHAM --all > compared
row=$(head -n 4 compared | tr -cd '0-9 \n' | tr '\n' ' ')
test "$(echo DEHAM $row)" = "$(awk '$1 == "DEHAM" { $1 = $1; print }' totals)"
extra=$(sed -n 's/^Extra lifts: //p' compared | tr -d ,)
test "$(grep -A1 '^  [CL]' compared | grep -c '^    is over ')" -eq "$extra"
test "$(grep -A1 '^    is over ' compared | grep -c '^    will be over ')" -eq "$extra"
