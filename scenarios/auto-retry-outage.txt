# Both customers go round the list, and wait longer each time, until they find a node that's up.
# The later `retry after` line counts, and the `at` retry changes neither the timetable nor the turn.
lot aspirin 10
lot insulin 5
node web
node app

retry after 5 via aspirin
retry after 20000 via app web
at 0 crash web for 100000
at 0 crash app for 150000
at 0 crash insulin for 10
at 0 order rx1 via web aspirin 2
at 0 order rx2 via insulin aspirin 9
at 30000 retry rx1 via web
