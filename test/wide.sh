#!/bin/sh
# Checks that a packet doesn't cost the built program, $PROGRAM, more when its order has more lots.
# It compares processor time on one wide order and on many narrow ones, so the machine's speed and
# load cancel out.
set -eu

# Prints the seconds for each line of the trace of $1 orders of $2 lots each, with the trouble $3.
cost() {
  awk -v orders="$1" -v lots="$2" -v trouble="$3" 'BEGIN {
    for (i = 0; i < lots; i++) { print "lot lot" i, orders; basket = basket " lot" i " 1" }
    print "node web"
    for (i = 0; i < orders; i++) print "at 0 order rx" i " via web" basket
    print trouble
  }' > scenario
  ("$PROGRAM" run scenario --trace > out && times > used) || return 1
  awk -F '[ms]' -v lines="$(wc -l < out)" 'NR == 2 { print ($1 * 60 + $2) / lines }' used
}

compare() {
  narrow=$(cost 100 70 "$1")
  wide=$(cost 1 1000 "$1")
  echo "$1: $narrow s a line for narrow orders, and $wide s for a wide one"
  awk -v narrow="$narrow" -v wide="$wide" 'BEGIN { exit !(wide < 2 * narrow) }'
}

# Every lot starts a recovery, and checks every other.
compare 'at 5 crash lot1 for 1000'
