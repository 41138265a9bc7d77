# The record is lost, and its keeper goes down once it has said so. The coordinator tells the lots
# that the order failed, so the next customer gets the codeine.
lot aspirin 10
lot insulin 5
lot codeine 4
node web
node app

at 0 order rx1 via web aspirin 2 codeine 4
lose rx1 record to aspirin
at 130 crash aspirin for 60000
at 1000 order rx2 via app codeine 1
