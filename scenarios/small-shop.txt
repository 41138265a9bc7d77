# Two orders share one lot, and nothing goes wrong.
lot aspirin 10
node web

at 0 order rx1 via web aspirin 2
at 50 order rx2 via web aspirin 3
