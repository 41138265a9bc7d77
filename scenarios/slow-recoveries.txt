# On a slow network, a coordinator waits three times the longest latency before a recovery. The
# keeper waits twice as long, and another lot four times, but nobody more than a minute.
lot aspirin 10
lot insulin 5
lot codeine 4
node web
node app

latency 8000
at 0 order rx1 via web aspirin 2 codeine 1
lose rx1 w2 to codeine
at 0 order rx2 via app insulin 1 codeine 1
at 0 order rx3 via app aspirin 1 insulin 1
lose rx3 record to aspirin
lose rx3 w1 to aspirin
at 5 crash app for 10000
