# The coordinator crashes, and one write is held up. The recovery finds it missing and blocks it, so
# it's turned away when it does arrive, although insulin never got the verdict.
lot aspirin 10
lot insulin 5
node web

at 0 order rx1 via web aspirin 2 insulin 3
at 5 crash web for 1000
delay rx1 w2 to insulin by 500
lose rx1 verdict to insulin
