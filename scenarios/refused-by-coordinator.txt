# The lot that's short is the coordinator, so the order fails before any packet crosses the network.
lot aspirin 10
lot insulin 5
lot codeine 4
node web
node app

at 0 order rx1 via insulin aspirin 2 insulin 9
