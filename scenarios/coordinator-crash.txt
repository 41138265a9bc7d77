# The coordinator crashes with its packets on the way. They all land, so the order is committed,
# and the recovery only finds that out.
lot aspirin 10
lot insulin 5
node web

at 0 order rx1 via web aspirin 2 insulin 3
at 5 crash web for 1000
