      0 ms  aspirin crashes
      0 ms  web sends rx1: w1 (2 aspirin), w2 (4 codeine), w3 (9 insulin) and the record
      5 ms  web crashes
     10 ms  rx1 record from web to aspirin is lost, since its receiver is down
     10 ms  rx1 w1 from web to aspirin is lost, since its receiver is down
     10 ms  insulin turns away rx1 w3: refused for good, with only 5 free
     20 ms  rx1 answer-w2 from codeine to web is lost, since its receiver is down
     20 ms  rx1 answer-w3 from insulin to web is lost, since its receiver is down
     50 ms  the customer retries rx1 via app
     50 ms  app sends rx1: w1 (2 aspirin), w2 (4 codeine), w3 (9 insulin) and the record
     60 ms  rx1 record from app to aspirin is lost, since its receiver is down
     60 ms  rx1 w1 from app to aspirin is lost, since its receiver is down
     60 ms  insulin turns away rx1 w3: refused for good, with only 5 free
     70 ms  app decides that rx1 is ABORTED
                record at aspirin: no answer yet, but lists w1 w2 w3
                w1 (2 aspirin): no answer yet
                w2 (4 codeine): stored
                w3 (9 insulin): refused for good, with only 5 free
     70 ms  app tells the customer that rx1 failed
     80 ms  rx1 verdict from app to aspirin is lost, since its receiver is down
   1000 ms  aspirin restarts
   1005 ms  web restarts

order  verdict  customer heard  tries  waited
rx1    aborted  failed              2      70

lot      stock  reserved
aspirin     10         0
insulin      5         0
codeine      4         0

customer heard  orders  median wait  longest wait
succeeded            0            -             -
failed               1           70            70
nothing              0            -             -
