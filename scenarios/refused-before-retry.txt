# After its crash, web hears the refusal as a mere recovery. A retry makes it a coordinator again.
lot aspirin 10
lot insulin 5
lot codeine 4
node web
node app

at 0 crash aspirin for 1000
at 0 order rx1 via web aspirin 2 insulin 9
at 5 crash web for 5
at 15 recover rx1 via web
at 60 retry rx1 via web
