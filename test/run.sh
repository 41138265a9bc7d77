#!/bin/sh
# Runs the built program, $PROGRAM, on each sample scenario, a missing file and a full disk.
set -eu

for scenario in "$(dirname "$0")"/../scenarios/*.txt; do
  "$PROGRAM" run "$scenario" > out
  diff "${scenario%.txt}.out" out
done

code=0
"$PROGRAM" run missing 2> err || code=$?
[ "$code" = 2 ]
grep -qF 'no such file or folder' err

if [ -w /dev/full ]; then
  code=0
  "$PROGRAM" random > /dev/full 2> err || code=$?
  [ "$code" = 3 ]
  grep -qF 'the output is incomplete' err
fi
