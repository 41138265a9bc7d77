# The customer changes 9 insulin to 3. The 9 are refused before the record has an answer, but that
# write isn't listed, so the order commits.
lot aspirin 10
lot insulin 5
lot codeine 4
node web
node app

at 0 order rx1 via web aspirin 2 insulin 9 insulin 3
delay rx1 record to aspirin by 50
