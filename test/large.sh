#!/bin/sh
# Plays a long random day, with and without retries, and two very wide orders through the built
# program, $PROGRAM.
set -eu

# Takes more options for the day, and prints how many customers heard nothing.
unanswered() {
  "$PROGRAM" random --orders 50000 --lots 5 "$@" > out || return 1
  awk '
    /^order +verdict/ { table = "orders"; next }
    /^lot +stock/ { table = "lots"; next }
    /^customer heard +orders/ { table = "waits"; next }
    NF == 0 { next }
    table == "orders" {
      orders++
      if ($2 == "committed") committed++
      if ($3 == "nothing") unanswered++
      if (($3 == "succeeded" && $2 != "committed") || ($3 == "failed" && $2 != "aborted")) wrong++
    }
    table == "lots" { lots++; if ($3 > $2) wrong++ }
    table == "waits" { customers += $2 }
    END {
      print unanswered + 0
      exit !(orders == 50000 && customers == orders && lots == 5 && committed > 10000 && wrong == 0)
    }
  ' out
}

without_retries=$(unanswered)
with_retries=$(unanswered --retry 50)
[ "$without_retries" -gt 0 ]
[ "$with_retries" = 0 ]

# The coordinator crashes, so a recovery has to check all 2,000 writes.
awk 'BEGIN {
  for (i = 0; i < 2000; i++) print "lot lot" i " 5"
  printf "node web\nat 0 order rx1 via web"
  for (i = 0; i < 2000; i++) printf " lot%d 3", i
  print "\nat 5 crash web for 1000"
}' | "$PROGRAM" run - > out
[ "$(grep -c '^ *w[0-9]* (3 lot[0-9]*): stored$' out)" = 2000 ]
[ "$(grep -c '^lot[0-9]*  *5  *3$' out)" = 2000 ]

# The keeper is down and the last lot is short, so the abort has to free all the lots between them.
awk 'BEGIN {
  for (i = 0; i < 2000; i++) print "lot lot" i, i < 1999 ? 5 : 2
  printf "node web\nat 0 crash lot0 for 60000\nat 0 order rx1 via web"
  for (i = 0; i < 2000; i++) printf " lot%d 3", i
  printf "\nat 21 order rx2 via web"
  for (i = 1; i < 1999; i++) printf " lot%d 5", i
  print ""
}' | "$PROGRAM" run - > out
grep -q '^rx1  *aborted  *failed  *1  *20$' out
grep -q '^rx2  *committed  *succeeded  *1  *20$' out
