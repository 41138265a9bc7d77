# The keeper gets the verdict before the record and its write.
lot aspirin 10
lot insulin 5
lot codeine 4
node web
node app

at 0 order rx1 via web aspirin 2 insulin 9
delay rx1 record to aspirin by 500
delay rx1 w1 to aspirin by 500
