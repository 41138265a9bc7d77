# Two of these orders are never sent. One is placed just before overlapping crashes end, and a
# recovery aborts the other before it's placed.
lot aspirin 10
lot insulin 5
lot codeine 4
node web
node app

at 0 crash web for 100
at 50 crash web for 100
at 149 order rx1 via web aspirin 1
at 150 order rx2 via web aspirin 2
at 300 order rx3 via app insulin 1
at 200 recover rx3 via app
