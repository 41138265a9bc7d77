      0 ms  web sends rx1: w1 (2 aspirin), w2 (3 insulin) and the record
      0 ms  rx1 w2 from web to insulin will be 500 ms late
      5 ms  web crashes
     20 ms  rx1 answer-record from aspirin to web is lost, since its receiver is down
     20 ms  rx1 answer-w1 from aspirin to web is lost, since its receiver is down
    210 ms  aspirin starts a recovery of rx1
    230 ms  aspirin decides that rx1 is ABORTED
                record at aspirin: stored, and lists w1 w2
                w1 (2 aspirin): stored
                w2 (3 insulin): found missing, and blocked for good
    230 ms  rx1 verdict from aspirin to insulin is lost
    510 ms  insulin turns away rx1 w2: found missing, and blocked for good
    520 ms  rx1 answer-w2 from insulin to web is lost, since its receiver is down
   1005 ms  web restarts

order  verdict  customer heard  tries  waited
rx1    aborted  nothing             1       -

lot      stock  reserved
aspirin     10         0
insulin      5         0

customer heard  orders  median wait  longest wait
succeeded            0            -             -
failed               0            -             -
nothing              1            -             -
