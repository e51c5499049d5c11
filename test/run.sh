#!/bin/sh
# Runs the built program, $PROGRAM, on the examples. It starts in an empty folder.
set -eu
examples=$(dirname "$0")/../examples

"$PROGRAM" play "$examples/fair.cabinet" "$examples/evening.moves" > replay
grep -qF '2 prizes won in 5 attempts' replay
grep -qF 'bear slips' replay

# Each recording that the map offers wins its prize.
"$PROGRAM" map "$examples/fair.cabinet" > map
for prize in ball bear soda duck bone; do
  sed -n "s/^  $prize  *\(.*drop\)$/\1/p" map | "$PROGRAM" play "$examples/fair.cabinet" - > replay
  grep -qF "WIN: $prize" replay
done
[ "$(grep -c 'NEVER LIFTED' map)" = 2 ]

code=0
"$PROGRAM" play missing - 2> err < /dev/null || code=$?
[ "$code" = 2 ]
grep -qF 'no such file or folder' err

# A picture doesn't replace a recording that comes in on standard input.
cp "$examples/evening.moves" moves
code=0
"$PROGRAM" play "$examples/fair.cabinet" - --svg moves < moves > replay 2> err || code=$?
cmp moves "$examples/evening.moves"
[ "$code" = 2 ]

# Nor does it replace any other input, whatever either is called.
cp "$examples/fair.cabinet" cabinet
for input in cabinet moves; do
  ln -s $input soft-$input
  ln $input hard-$input
  for picture in $input ./$input soft-$input hard-$input; do
    for recording in moves - /dev/stdin; do
      code=0
      "$PROGRAM" play cabinet $recording --svg $picture < moves > replay 2> err || code=$?
      [ "$code" = 2 ]
      grep -qF 'would overwrite the input' err
    done
  done
done
cmp cabinet "$examples/fair.cabinet"
cmp moves "$examples/evening.moves"

# Any other file is replaced.
echo stale > picture
"$PROGRAM" play cabinet - --svg picture < moves > replay
grep -qF '2 prizes won in 5 attempts' replay
grep -qF '<svg' picture

# Output that can't be written exits with 3.
ln -s loop loop
for command in 'map cabinet' 'play cabinet moves'; do
  for picture in "$(printf '%0300d' 0)" loop loop/picture cabinet/picture missing/picture .; do
    code=0
    "$PROGRAM" $command --svg "$picture" > text 2> err || code=$?
    [ "$code" = 3 ]
  done
done
