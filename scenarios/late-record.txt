# Every write lands, but the staging record is held up. The recovery blocks the record itself.
lot aspirin 10
lot insulin 5
node web

at 0 order rx1 via web aspirin 2 insulin 3
at 5 crash web for 1000
delay rx1 record to aspirin by 500
