# The record is lost and the coordinator crashes. The node that finds it missing doesn't know the
# order's lots, so each of them has to recover by itself.
lot aspirin 10
lot insulin 5
lot codeine 4
node web
node app

at 0 order rx1 via web aspirin 2 codeine 4
lose rx1 record to aspirin
at 5 crash web for 10
at 50 recover rx1 via app
