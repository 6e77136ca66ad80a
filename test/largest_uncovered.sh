#!/bin/sh
# Runs the built program on large made-up ships that have lost their covers.
set -e

# The warning is all that tells this bill from the 511 restows that are due.
"$PROGRAM" make --seed 7 --bays 24 --rows 23 --tiers 9 > plan
"$PROGRAM" count plan --port NLRTM 2> message | grep -qx 'Restows: 511'
test ! -s message
grep -v '^cover ' plan | "$PROGRAM" count - --port NLRTM 2> message | grep -qx 'Restows: 309'
grep -Eqx 'restows: warning: hold boxes with no cover: [0-9],[0-9]{3}, first C0001 at [0-9]{6}' message

echo 'calls NLRTM DEHAM GBFXT BEANR FRLEH' > plan
"$PROGRAM" make --bays 250 --rows 99 --tiers 9 | grep -v '^cover ' >> plan
awk '$1 == "box" && $3 % 100 < 80 { print $2, "at", $3 }' plan > hold
total=$(wc -l < hold | awk '{ printf "%d,%03d", $1 / 1000, $1 % 1000 }')
echo "restows: warning: hold boxes with no cover: $total, first $(head -n 1 hold)" > expected
for command in 'count plan --port NLRTM' 'compare plan --port FRLEH' 'voyage plan'; do
  "$PROGRAM" $command > bill 2> message
  test -s bill
  cmp message expected
done
