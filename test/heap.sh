#!/bin/sh
# Runs the built program, $PROGRAM, on the full cabinet. The checksums catch any change in what it
# writes, so compare the output with an earlier build's before you take them again.
set -eu
examples=$(dirname "$0")/../examples

set_force() { { echo "finger_force $1"; cat "$examples/heap.cabinet"; } > cabinet; }

expect_map() {
  set_force "$1"
  "$PROGRAM" map cabinet --step 5 --svg picture > text
  [ "$(cat text picture | cksum)" = "$2" ]
}

expect_map 400 '704288211 192988'
expect_map 700 '3975763094 301664'
expect_map 1000 '3779414773 400333'
expect_map 1500 '1252443260 489815'

set_force 1000
"$PROGRAM" play cabinet "$examples/day.moves" --svg picture > text
[ "$(cat text picture | cksum)" = '3416503376 28384698' ]
"$PROGRAM" play cabinet "$examples/day.moves" | cmp - text

# A timer that no attempt runs out of changes nothing.
echo 'time_limit 600000' >> cabinet
"$PROGRAM" play cabinet "$examples/day.moves" | cmp - text
"$PROGRAM" map cabinet --step 5 --svg picture > text
[ "$(cat text picture | cksum)" = '3779414773 400333' ]
