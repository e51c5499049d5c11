#!/bin/sh
# Runs README.md's first example with the built program, $PROGRAM. It has to go just as it's shown.
set -eu
top=$(dirname "$0")/..
mkdir tmp examples
ln -s "$PROGRAM" tmp/claw
cp "$top/examples/first.cabinet" examples

# These are the indented lines after the build: the cabinet, and then each command with its output.
sed -n '/^Next, describe a cabinet/,/^## /s/^    //p' "$top/README.md" > shown

{
  cat examples/first.cabinet
  grep 'tmp/claw' shown | while read -r command; do
    echo "$command"
    sh -c "$command" < /dev/null
  done
} | grep . | diff shown -
grep -qF 'WIN: ball' shown
