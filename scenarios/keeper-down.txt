# No write is turned away, so the coordinator has to wait for the record's keeper.
lot aspirin 10
lot insulin 5
lot codeine 4
node web
node app

at 0 crash aspirin for 150
at 0 order rx1 via web aspirin 2 insulin 3
