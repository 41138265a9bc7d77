# The customer changes 1 insulin to 3, so the record lists w3 and not w2. Only w2 arrives in time.
# The lot has a write from this very order, but it isn't the listed one.
lot aspirin 10
lot insulin 5
node web

at 0 order rx1 via web aspirin 2 insulin 1 insulin 3
at 5 crash web for 1000
delay rx1 w3 to insulin by 500
