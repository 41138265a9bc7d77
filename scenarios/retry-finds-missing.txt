# The keeper finds a write missing, and crashes before it hears so. A retry fails without it.
lot aspirin 10
lot insulin 5
lot codeine 4
node web
node app

at 0 order rx1 via web aspirin 2 insulin 3
lose rx1 w2 to insulin
at 5 crash web for 1000
at 225 crash aspirin for 1000
at 300 retry rx1 via app
