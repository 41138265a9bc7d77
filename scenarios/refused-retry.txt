# The coordinator crashes and the keeper is down. The node that takes the retry hears the refusal.
lot aspirin 10
lot insulin 5
lot codeine 4
node web
node app
retry after 50 via web app

at 0 crash aspirin for 1000
at 0 order rx1 via web aspirin 2 codeine 4 insulin 9
at 5 crash web for 1000
