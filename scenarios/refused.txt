# There's too little insulin, and the record's keeper is down. The order fails at once all the same,
# so the next customer gets the codeine.
lot aspirin 10
lot insulin 5
lot codeine 4
node web
node app

at 0 crash aspirin for 60000
at 0 order rx1 via web aspirin 2 insulin 9 codeine 4
at 100 order rx2 via app codeine 1
