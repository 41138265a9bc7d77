# The customer changes 5 insulin to 1. The earlier write arrives last and is turned away, and the
# listed one arrives twice, but reserves its stock once.
lot aspirin 10
lot insulin 5
lot codeine 4
node web
node app

at 0 order rx1 via web aspirin 2 insulin 5 insulin 1
delay rx1 w2 to insulin by 5
repeat rx1 w3 to insulin after 7
lose rx1 check-w1 to aspirin
