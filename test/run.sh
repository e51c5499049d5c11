#!/bin/sh
# Runs the built program, $PROGRAM, on the examples. It starts in an empty folder.
set -eu
examples=$(dirname "$0")/../examples

"$PROGRAM" play "$examples/fair.cabinet" "$examples/evening.moves" > replay
grep -qF '2 prizes won in 5 attempts' replay
grep -qF 'bear slips' replay

code=0
"$PROGRAM" play missing - 2> err < /dev/null || code=$?
[ "$code" = 2 ]
grep -qF 'no such file or folder' err
