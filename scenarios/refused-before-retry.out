      0 ms  aspirin crashes
      0 ms  web sends rx1: w1 (2 aspirin), w2 (9 insulin) and the record
      5 ms  web crashes
     10 ms  web restarts
     10 ms  rx1 record from web to aspirin is lost, since its receiver is down
     10 ms  rx1 w1 from web to aspirin is lost, since its receiver is down
     10 ms  insulin turns away rx1 w2: refused for good, with only 5 free
     15 ms  web starts a recovery of rx1
     25 ms  rx1 check-record from web to aspirin is lost, since its receiver is down
     60 ms  the customer retries rx1 via web
     60 ms  web sends rx1: w1 (2 aspirin), w2 (9 insulin) and the record
     60 ms  web decides that rx1 is ABORTED
                record at aspirin: no answer yet, but lists w1 w2
                w1 (2 aspirin): no answer yet
                w2 (9 insulin): refused for good, with only 5 free
     60 ms  web tells the customer that rx1 failed
     70 ms  rx1 record from web to aspirin is lost, since its receiver is down
     70 ms  rx1 w1 from web to aspirin is lost, since its receiver is down
     70 ms  insulin turns away rx1 w2: refused for good, with only 5 free
     70 ms  rx1 verdict from web to aspirin is lost, since its receiver is down
   1000 ms  aspirin restarts

order  verdict  customer heard  tries  waited
rx1    aborted  failed              2      60

lot      stock  reserved
aspirin     10         0
insulin      5         0
codeine      4         0

customer heard  orders  median wait  longest wait
succeeded            0            -             -
failed               1           60            60
nothing              0            -             -
