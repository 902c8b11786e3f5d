#!/bin/sh
# Runs the built program, $PROGRAM, in an empty folder.
set -eu

"$PROGRAM" --stations 30 > printed.txt
"$PROGRAM" --stations 30 --notebook saved.txt
cmp printed.txt saved.txt
test "$(wc -l < saved.txt)" -eq 35

"$PROGRAM" --help | grep -q -- --roughness
