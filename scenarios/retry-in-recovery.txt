# A node that's recovering takes a retry, and so becomes a coordinator. Its next check of the record
# is a repeat, so it asks about the insulin too.
lot aspirin 10
lot insulin 5
lot codeine 4
node web
node app

at 0 crash aspirin for 1000
at 0 order rx1 via web aspirin 2 insulin 9 codeine 4
at 5 crash web for 10
at 20 recover rx1 via app
at 50 retry rx1 via app
lose rx1 answer-w2 to app
