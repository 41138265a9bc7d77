      0 ms  web sends rx1: w1 (2 aspirin), w2 (1 codeine) and the record
      0 ms  rx1 w2 from web to codeine is lost
      0 ms  app sends rx2: w1 (1 insulin), w2 (1 codeine) and the record
      0 ms  app sends rx3: w1 (1 aspirin), w2 (1 insulin) and the record
      0 ms  rx3 record from app to aspirin is lost
      0 ms  rx3 w1 from app to aspirin is lost
      5 ms  app crashes
   8000 ms  rx2 is now committed, though no node knows it yet
  10005 ms  app restarts
  24000 ms  web starts a recovery of rx1
  40000 ms  web decides that rx1 is ABORTED
                record at aspirin: stored, and lists w1 w2
                w1 (2 aspirin): stored
                w2 (1 codeine): found missing, and blocked for good
  40000 ms  web tells the customer that rx1 failed
  56000 ms  insulin starts a recovery of rx2
  68000 ms  codeine starts a recovery of rx2
  68000 ms  insulin starts a recovery of rx3
  72000 ms  insulin decides that rx2 is COMMITTED
                record at insulin: stored, and lists w1 w2
                w1 (1 insulin): stored
                w2 (1 codeine): stored
  80000 ms  codeine hears that rx2 is committed, which ends its recovery
  84000 ms  insulin decides that rx3 is ABORTED
                record at aspirin: found missing, and blocked for good

order  verdict    customer heard  tries  waited
rx1    aborted    failed              1   40000
rx2    committed  nothing             1       -
rx3    aborted    nothing             1       -

lot      stock  reserved
aspirin     10         0
insulin      5         1
codeine      4         1

customer heard  orders  median wait  longest wait
succeeded            0            -             -
failed               1        40000         40000
nothing              2            -             -
