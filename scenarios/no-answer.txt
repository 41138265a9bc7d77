# Without retries, two of three customers hear nothing, and one of those has stock reserved.
lot aspirin 10
lot insulin 5
node web
node app

at 0 order rx1 via web aspirin 2 insulin 3
at 100 order rx2 via web aspirin 1
at 105 crash web for 10
at 110 order rx3 via web insulin 1
lose rx2 answer-w1 to web
