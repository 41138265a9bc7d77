# The network is slow, but nothing goes wrong, so no node starts a recovery.
lot aspirin 10
lot insulin 5
lot codeine 4
node web
node app

latency 50 to 300
seed 8
at 0 order rx1 via web aspirin 2 codeine 4
