#!/bin/sh
# Runs the built program, $PROGRAM, with each of the crowd's limits at its largest.
set -eu
examples=$(dirname "$0")/../examples

crowd() { "$PROGRAM" crowd "$examples/heap.cabinet" "$examples/fair.players" "$@"; }

# The report of the longest evening is what its replay shows.
crowd --turns 1000 --evenings 1 --force 700 > report
crowd --turns 1000 --evenings 1 --force 700 --record 1 > moves
"$PROGRAM" play "$examples/heap.cabinet" moves --force 700 > replay
grep -q "^$(awk 'NR == 2 { print $NF }' report) prizes won in 1,\{0,1\}000 attempts" replay
for prize in $(sed -n 's/^  \([^ ]*\): at .*/\1/p' replay); do
  echo "  $prize: aimed $(grep -c " for $prize$" moves), lifted $(grep -c " lifts $prize$" replay)"
done > never-won
grep -q 'lifted [1-9]' never-won
sed '1,4d; s/, always buried//' report | cmp - never-won

# The last of the most forces, over the most evenings, has the row that it has alone.
forces=$(awk 'BEGIN { for (i = 1; i < 20; i++) printf "%d,", 200 * i }')100000
crowd --turns 3 --evenings 1000 --force "$forces" > together
crowd --turns 3 --evenings 1000 --force 100000 > alone
[ "$(sed -n 21p together)" = "$(sed -n 2p alone)" ]

# The wildest and most patient player, on the longest and slowest rails, can still be replayed.
printf 'width 2000\ndepth 2000\ngantry_speed 10\ngantry_acceleration 50\n' > slow
printf 'prize far\ngrams 9000\nfriction 0\nat 1980 1980\nbox 40 40 40\n' >> slow
echo 'wild 5000 60000' > wild
"$PROGRAM" crowd slow wild --evenings 1000 --record 1000 > moves
"$PROGRAM" play slow moves > replay
grep -qF '0 prizes won in 100 attempts' replay
