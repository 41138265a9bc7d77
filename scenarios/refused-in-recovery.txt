# The refusal is late, and finds the coordinator recovering. It still needn't wait for the keeper.
lot aspirin 10
lot insulin 5
lot codeine 4
node web
node app

at 0 crash aspirin for 1000
at 0 order rx1 via web aspirin 2 insulin 9
delay rx1 answer-w2 to web by 130
