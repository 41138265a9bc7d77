# The customer is told of success, but the verdict reaches no lot, and then every node crashes. Two
# recoveries run at once, and each has to find that the order is committed.
lot aspirin 10
lot insulin 5
node web

at 0 order rx1 via web aspirin 2 insulin 3
lose rx1 verdict to aspirin
lose rx1 verdict to insulin
at 25 crash web for 1000
at 25 crash aspirin for 50
at 25 crash insulin for 50
at 100 recover rx1 via insulin
at 115 recover rx1 via aspirin
