# Two orders want the last stock. Each gets one lot first and is refused at the other, so both fail.
lot aspirin 10
lot insulin 5
lot codeine 4
node web
node app

at 0 order rx1 via aspirin aspirin 10 codeine 4
at 0 order rx2 via codeine aspirin 10 codeine 4
