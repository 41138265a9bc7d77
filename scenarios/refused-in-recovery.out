      0 ms  aspirin crashes
      0 ms  web sends rx1: w1 (2 aspirin), w2 (9 insulin) and the record
     10 ms  rx1 record from web to aspirin is lost, since its receiver is down
     10 ms  rx1 w1 from web to aspirin is lost, since its receiver is down
     10 ms  insulin turns away rx1 w2: refused for good, with only 5 free
     10 ms  rx1 answer-w2 from insulin to web will be 130 ms late
    100 ms  web starts a recovery of rx1
    110 ms  rx1 check-record from web to aspirin is lost, since its receiver is down
    150 ms  web decides that rx1 is ABORTED
                record at aspirin: no answer yet, but lists w1 w2
                w1 (2 aspirin): no answer yet
                w2 (9 insulin): refused for good, with only 5 free
    150 ms  web tells the customer that rx1 failed
    160 ms  rx1 verdict from web to aspirin is lost, since its receiver is down
   1000 ms  aspirin restarts

order  verdict  customer heard  tries  waited
rx1    aborted  failed              1     150

lot      stock  reserved
aspirin     10         0
insulin      5         0
codeine      4         0

customer heard  orders  median wait  longest wait
succeeded            0            -             -
failed               1          150           150
nothing              0            -             -
