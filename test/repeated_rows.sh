#!/bin/sh
# A cover may list a row again, which mustn't slow the trace. This takes well under a second.
set -e
awk 'BEGIN { printf "cover H 01-999 03"; for (i = 0; i < 20000; i++) printf ",01"; print "" }' > plan
echo 'box CARGO 010102 X' >> plan
echo 'box DECK 010382 ON' >> plan

timeout 30 "$PROGRAM" compare plan --port X > compared
grep -qx '    is over cover H, which is over CARGO at 010102' compared
