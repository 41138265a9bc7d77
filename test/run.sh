#!/bin/sh
# Runs the built program, $PROGRAM, on each sample scenario, a missing file and a full disk.
set -eu

samples=$(dirname "$0")/../scenarios
for saved in "$samples"/*.out; do
  "$PROGRAM" run "${saved%.out}.txt" > out
  diff "$saved" out
done

for saved in "$samples"/*.trace; do
  "$PROGRAM" run "${saved%.trace}.txt" --trace > out
  diff "$saved" out
done

code=0
"$PROGRAM" run missing 2> err || code=$?
[ "$code" = 2 ]
grep -qF 'no such file or folder' err

if [ -w /dev/full ]; then
  code=0
  "$PROGRAM" random > /dev/full 2> err || code=$?
  [ "$code" = 3 ]
  grep -qF 'the output is incomplete' err
fi
