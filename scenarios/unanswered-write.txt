# While the keeper is down, a coordinator checks just the listed writes that have no answer.
lot aspirin 10
lot insulin 5
lot codeine 4
node web
node app

at 0 crash aspirin for 1000
at 0 order rx1 via web aspirin 2 insulin 1 codeine 4 insulin 3
lose rx1 answer-w2 to web
lose rx1 w4 to insulin
