#!/bin/sh
# Runs README.md's example of keeping a box, as a reader would.
set -e
top=$(dirname "$0")/..
mkdir tmp examples
ln -s "$PROGRAM" tmp/main

printf 'box COFFEE 020182 NLRTM\nbox B 020184 DEHAM\n# end of plan' > examples/bay.plan
sh -c "$(sed -n 's/^    \$ \(.*keep COFFEE\)/\1/p' "$top/README.md")" > printed
grep -x 'Restows: .*' printed
grep -qx 'Restows: 0' printed
