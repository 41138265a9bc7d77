      0 ms  aspirin crashes
      0 ms  web sends rx1: w1 (2 aspirin), w2 (9 insulin), w3 (4 codeine) and the record
      5 ms  web crashes
     10 ms  rx1 record from web to aspirin is lost, since its receiver is down
     10 ms  rx1 w1 from web to aspirin is lost, since its receiver is down
     10 ms  rx1 w2 from web to insulin arrives
     10 ms  insulin turns away rx1 w2: refused for good, with only 5 free
     10 ms  rx1 w3 from web to codeine arrives
     15 ms  web restarts
     20 ms  app starts a recovery of rx1
     20 ms  rx1 answer-w2 from insulin to web arrives
     20 ms  rx1 answer-w3 from codeine to web arrives
     30 ms  rx1 check-record from app to aspirin is lost, since its receiver is down
     50 ms  the customer retries rx1 via app
     50 ms  app sends rx1: w1 (2 aspirin), w2 (9 insulin), w3 (4 codeine) and the record
     60 ms  rx1 record from app to aspirin is lost, since its receiver is down
     60 ms  rx1 w1 from app to aspirin is lost, since its receiver is down
     60 ms  rx1 w2 from app to insulin arrives
     60 ms  insulin turns away rx1 w2: refused for good, with only 5 free
     60 ms  rx1 answer-w2 from insulin to app is lost
     60 ms  rx1 w3 from app to codeine arrives
     70 ms  rx1 answer-w3 from codeine to app arrives
    160 ms  rx1 check-record from app to aspirin is lost, since its receiver is down
    160 ms  rx1 check-w2 from app to insulin arrives
    170 ms  rx1 answer-w2 from insulin to app arrives
    170 ms  app decides that rx1 is ABORTED
                record at aspirin: no answer yet, but lists w1 w2 w3
                w1 (2 aspirin): no answer yet
                w2 (9 insulin): refused for good, with only 5 free
                w3 (4 codeine): stored
    170 ms  app tells the customer that rx1 failed
    180 ms  rx1 verdict from app to aspirin is lost, since its receiver is down
    180 ms  rx1 verdict from app to insulin arrives
    180 ms  rx1 verdict from app to codeine arrives
   1000 ms  aspirin restarts

order  verdict  customer heard  tries  waited
rx1    aborted  failed              2     170

lot      stock  reserved
aspirin     10         0
insulin      5         0
codeine      4         0

customer heard  orders  median wait  longest wait
succeeded            0            -             -
failed               1          170           170
nothing              0            -             -
