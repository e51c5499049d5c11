#!/bin/sh
# Runs the built program, $PROGRAM, on the largest cabinet, with its settings at their extremes.
set -eu

largest() { printf 'width 2000\ndepth 2000\nheight 2000\n'; }

# 300 prizes in rows that overlap, so that they pile up.
{
  largest
  awk 'BEGIN {
    for (i = 0; i < 300; i++) {
      printf "prize p%d\ngrams %d\nfriction 60\n", i, 20 + i * 7 % 130
      printf "at %d %d\nball 80 80 80\n", 300 + i % 20 * 75, 100 + int(i / 20) * 120
    }
  }'
} > crowded
"$PROGRAM" map crowded --step 40 --svg map.svg > map
grep -qF 'Recordings that win' map

awk 'BEGIN { for (i = 0; i < 1000; i++) printf "right:%d back:%d drop\n", 900 + i * 37 % 7500, i * 53 % 8500 }' > moves
echo 'right+back:3600000 drop' >> moves
"$PROGRAM" play crowded moves > replay
grep -q '^[1-9][0-9]* prizes won in 1,\{0,1\}001 attempts' replay

# With a timer, the finest map's recordings still win, including those that it cuts off.
{ echo 'time_limit 10000'; cat crowded; } > timed
"$PROGRAM" map timed --step 5 --svg map.svg > map
for output in map map.svg; do
  grep -qF 'out of reach in 10000 ms' $output
  grep -qF 'Reaching it one way at a time takes' $output
done
grep ' drop$' map | while read -r prize recording; do
  echo "$recording" | "$PROGRAM" play timed - > replay
  grep -q "^  $prize: won" replay
  cat replay
done > replays
grep -qF '10.00 s  time is up' replays

# Lines that end with a lone CR read the same.
tr '\n' '\r' < crowded > crowded-cr
tr '\n' '\r' < moves | "$PROGRAM" play crowded-cr - > replay-cr
"$PROGRAM" play crowded moves | cmp - replay-cr

{ echo 'time_limit 600000'; cat crowded; } > timed
"$PROGRAM" play timed moves > replay
[ "$(grep 'time is up' replay)" = '  600.00 s  time is up' ]

giant() { printf 'prize giant\ngrams %d\nfriction 200\nat 1500 1500\nball %s\n' "$1" "$2"; }

{
  largest
  printf 'gantry_speed 1000\ngantry_acceleration 5000\nwinch_speed 1000\nwinch_acceleration 5000\n'
  printf 'cable_length 100\nswing_half_life 20000\nchute_width 1000\nguard_height 1000\n'
  printf 'finger_length 300\nfinger_reach 150\nfinger_speed 500\nfinger_force 100000\n'
  giant 20000 '200 200 320'
} > violent
"$PROGRAM" map violent --step 20 > map
grep -q '^  giant .* drop$' map

{
  largest
  printf 'gantry_speed 10\ngantry_acceleration 50\nwinch_speed 10\nwinch_acceleration 50\n'
  printf 'finger_speed 10\nfinger_force 0\nrelease_delay 60000\n'
  giant 100000 '320 320 320'
} > feeble
"$PROGRAM" map feeble --step 100 > map
grep -qF 'giant: NEVER LIFTED' map
