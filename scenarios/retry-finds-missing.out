      0 ms  web sends rx1: w1 (2 aspirin), w2 (3 insulin) and the record
      0 ms  rx1 w2 from web to insulin is lost
      5 ms  web crashes
     20 ms  rx1 answer-record from aspirin to web is lost, since its receiver is down
     20 ms  rx1 answer-w1 from aspirin to web is lost, since its receiver is down
    210 ms  aspirin starts a recovery of rx1
    225 ms  aspirin crashes
    230 ms  rx1 answer-w2 from insulin to aspirin is lost, since its receiver is down
    300 ms  the customer retries rx1 via app
    300 ms  app sends rx1: w1 (2 aspirin), w2 (3 insulin) and the record
    310 ms  rx1 record from app to aspirin is lost, since its receiver is down
    310 ms  rx1 w1 from app to aspirin is lost, since its receiver is down
    310 ms  insulin turns away rx1 w2: found missing, and blocked for good
    320 ms  app decides that rx1 is ABORTED
                record at aspirin: no answer yet, but lists w1 w2
                w1 (2 aspirin): no answer yet
                w2 (3 insulin): found missing, and blocked for good
    320 ms  app tells the customer that rx1 failed
    330 ms  rx1 verdict from app to aspirin is lost, since its receiver is down
   1005 ms  web restarts
   1225 ms  aspirin restarts
   1425 ms  aspirin starts a recovery of rx1
   1445 ms  aspirin hears that rx1 is aborted, which ends its recovery

order  verdict  customer heard  tries  waited
rx1    aborted  failed              2     320

lot      stock  reserved
aspirin     10         0
insulin      5         0
codeine      4         0

customer heard  orders  median wait  longest wait
succeeded            0            -             -
failed               1          320           320
nothing              0            -             -
