#!/bin/sh
# Runs each of README.md's examples as a reader would. It has to print what's shown beneath it,
# however the plan ends.
set -e
top=$(dirname "$0")/..
mkdir tmp examples
ln -s "$PROGRAM" tmp/main

awk '
  /^    \$ / { name = "line_" NR; print substr($0, 7) > (name ".sh"); next }
  !/^    / { name = "" }
  name { print substr($0, 5) > (name ".shown") }
' "$top/README.md"

for last_line in '' ' # a remark' '\n# end of plan'; do
  for ending in '' '\n' '\r\n' '\r' ' '; do
    for plan in "$top"/examples/*.plan; do
      printf "%s$last_line$ending" "$(cat "$plan")" > "examples/${plan##*/}"
    done

    for example in line_*.sh; do
      sh "$example" 2>&1 | diff "${example%.sh}.shown" - || {
        printf "%s, for a plan that ends with '%s'\n" "$(cat "$example")" "$last_line$ending"
        exit 1
      }
    done
  done
done

# A keep line that's lost in a last comment would bill B.
printf 'box COFFEE 020182 NLRTM\nbox B 020184 DEHAM\n# end of plan' > examples/bay.plan
sh "$(grep -l 'keep COFFEE' line_*.sh)" | grep -qx 'Restows: 0'
