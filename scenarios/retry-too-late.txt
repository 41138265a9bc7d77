# A retry brings a lost write just after a recovery has found it missing, so it's turned away.
lot aspirin 10
lot insulin 5
node web
node app

at 0 order rx1 via web aspirin 2 insulin 1 insulin 3
at 5 crash web for 1000
lose rx1 w3 to insulin
at 215 retry rx1 via app
