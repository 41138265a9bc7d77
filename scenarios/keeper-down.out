      0 ms  aspirin crashes
      0 ms  web sends rx1: w1 (2 aspirin), w2 (3 insulin) and the record
     10 ms  rx1 record from web to aspirin is lost, since its receiver is down
     10 ms  rx1 w1 from web to aspirin is lost, since its receiver is down
    100 ms  web starts a recovery of rx1
    110 ms  rx1 check-record from web to aspirin is lost, since its receiver is down
    150 ms  aspirin restarts
    220 ms  web decides that rx1 is ABORTED
                record at aspirin: found missing, and blocked for good
    220 ms  web tells the customer that rx1 failed

order  verdict  customer heard  tries  waited
rx1    aborted  failed              1     220

lot      stock  reserved
aspirin     10         0
insulin      5         0
codeine      4         0

customer heard  orders  median wait  longest wait
succeeded            0            -             -
failed               1          220           220
nothing              0            -             -
