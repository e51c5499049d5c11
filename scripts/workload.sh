#!/bin/sh
# Gives tmp/main each kind of work, for the build's profile in src/main.counts. Work that's left out
# of here may get slower. From the project's top, run:
#
#     stet build --profile -- scripts/workload.sh
set -eu
work=$(mktemp -d)
trap 'rm -r "$work"' EXIT

claw() { tmp/main "$@" > /dev/null; }

for cabinet in examples/heap.cabinet examples/fair.cabinet; do
  { echo 'time_limit 2500'; cat $cabinet; } > "$work/timed"
  claw map "$work/timed" --force 900 --step 7
  claw play "$work/timed" examples/day.moves

  for force in 500 900 2000; do
    claw map $cabinet --force $force --step 7 --svg "$work/picture"
    claw play $cabinet examples/day.moves --force $force
  done

  claw play $cabinet examples/day.moves --svg "$work/picture"
  claw crowd $cabinet examples/fair.players --force 500,1200
done
