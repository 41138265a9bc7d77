# Nothing goes wrong, and each customer has an answer after one round trip. The two orders want
# more insulin than there is, so the second fails and its aspirin is released.
lot aspirin 10
lot insulin 5
node web
node app

at 0 order rx1 via web aspirin 2 insulin 3
at 2 order rx2 via app aspirin 1 insulin 3
