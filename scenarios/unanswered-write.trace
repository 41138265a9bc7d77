      0 ms  aspirin crashes
      0 ms  web sends rx1: w1 (2 aspirin), w2 (1 insulin), w3 (4 codeine), w4 (3 insulin) and the record
      0 ms  rx1 w4 from web to insulin is lost
     10 ms  rx1 record from web to aspirin is lost, since its receiver is down
     10 ms  rx1 w1 from web to aspirin is lost, since its receiver is down
     10 ms  rx1 w2 from web to insulin arrives
     10 ms  rx1 answer-w2 from insulin to web is lost
     10 ms  rx1 w3 from web to codeine arrives
     20 ms  rx1 answer-w3 from codeine to web arrives
    100 ms  web starts a recovery of rx1
    110 ms  rx1 check-record from web to aspirin is lost, since its receiver is down
    210 ms  rx1 check-record from web to aspirin is lost, since its receiver is down
    210 ms  rx1 check-w4 from web to insulin arrives
    220 ms  rx1 answer-w4 from insulin to web arrives
    220 ms  web decides that rx1 is ABORTED
                record at aspirin: no answer yet, but lists w1 w3 w4
                w1 (2 aspirin): no answer yet
                w3 (4 codeine): stored
                w4 (3 insulin): found missing, and blocked for good (the earlier w2 doesn't count)
    220 ms  web tells the customer that rx1 failed
    230 ms  rx1 verdict from web to aspirin is lost, since its receiver is down
    230 ms  rx1 verdict from web to codeine arrives
    230 ms  rx1 verdict from web to insulin arrives
   1000 ms  aspirin restarts

order  verdict  customer heard  tries  waited
rx1    aborted  failed              1     220

lot      stock  reserved
aspirin     10         0
insulin      5         0
codeine      4         0

customer heard  orders  median wait  longest wait
succeeded            0            -             -
failed               1          220           220
nothing              0            -             -
