# The order commits, but its coordinator crashes. The customer tries again at three nodes, and the
# stock is reserved once.
lot aspirin 10
lot insulin 5
node web
node app

at 0 order rx1 via web aspirin 2 insulin 5
at 5 crash web for 1000
at 50 retry rx1 via app
at 60 retry rx1 via web
at 300 retry rx1 via insulin
