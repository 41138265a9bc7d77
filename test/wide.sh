#!/bin/sh
# Checks that a packet doesn't cost the built program, $PROGRAM, more when its order has more lots.
# It compares processor time on one wide order and on many narrow ones, so the machine's speed and
# load cancel out.
set -eu

# Prints the seconds for each line of the trace of $1 orders of $2 lots each, with the trouble $3.
cost() {
  awk -v orders="$1" -v lots="$2" -v trouble="$3" 'BEGIN {
    for (i = 0; i < lots; i++) { print "lot lot" i, orders; basket = basket " lot" i " 1" }
    print "node web"
    for (i = 0; i < orders; i++) print "at 0 order rx" i " via web" basket
    print trouble
  }' > scenario
  ("$PROGRAM" run scenario --trace > out && times > used) || return 1
  awk -F '[ms]' -v lines="$(wc -l < out)" 'NR == 2 { print ($1 * 60 + $2) / lines }' used
}

compare() {
  narrow=$(cost 100 70 "$1") && wide=$(cost 1 1000 "$1") || return 1
  echo "$1: $narrow s a line for narrow orders, and $wide s for a wide one"
  awk -v narrow="$narrow" -v wide="$wide" 'BEGIN { exit !(wide < 2 * narrow) }'
}

# In each of these, every lot starts a recovery and checks every other. They end in an abort, in a
# commit that waits for the record, and in a commit that waits for a write, with repeats.
failed=0
for trouble in \
  'at 5 crash lot1 for 1000' \
  'at 5 crash web for 1000\nat 15 crash lot0 for 300' \
  'at 5 crash web for 1000\nat 15 crash lot69 for 1000\nrepeat 10% after 5'
do
  compare "$trouble" || failed=1
done
exit "$failed"
