# An automatic retry supplies a lost write before anyone finds it missing. The other two customers
# hear just in time, and don't retry.
lot aspirin 10
lot insulin 5
node web
node app

retry after 20 via web app
at 0 order rx1 via web aspirin 2 insulin 3
lose rx1 w2 to insulin
at 200 order rx2 via app aspirin 1
at 300 order rx3 via app insulin 3
