# The insulin is refused, that answer is lost, and the keeper is down. When the coordinator repeats
# its check of the record, it asks about the insulin too. So the next customer gets the codeine.
lot aspirin 10
lot insulin 5
lot codeine 4
node web
node app

at 0 crash aspirin for 60000
at 0 order rx1 via web aspirin 2 insulin 9 codeine 4
lose rx1 answer-w2 to web
at 1000 order rx2 via app codeine 1
