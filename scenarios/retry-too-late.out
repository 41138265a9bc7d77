      0 ms  web sends rx1: w1 (2 aspirin), w2 (1 insulin), w3 (3 insulin) and the record
      0 ms  rx1 w3 from web to insulin is lost
      5 ms  web crashes
     20 ms  rx1 answer-record from aspirin to web is lost, since its receiver is down
     20 ms  rx1 answer-w1 from aspirin to web is lost, since its receiver is down
     20 ms  rx1 answer-w2 from insulin to web is lost, since its receiver is down
    210 ms  aspirin starts a recovery of rx1
    215 ms  the customer retries rx1 via app
    215 ms  app sends rx1: w1 (2 aspirin), w2 (1 insulin), w3 (3 insulin) and the record
    225 ms  insulin turns away rx1 w3: found missing, and blocked for good (the earlier w2 doesn't count)
    230 ms  aspirin decides that rx1 is ABORTED
                record at aspirin: stored, and lists w1 w3
                w1 (2 aspirin): stored
                w3 (3 insulin): found missing, and blocked for good (the earlier w2 doesn't count)
    235 ms  app decides that rx1 is ABORTED
                record at aspirin: stored, and lists w1 w3
                w1 (2 aspirin): stored
                w3 (3 insulin): found missing, and blocked for good (the earlier w2 doesn't count)
    235 ms  app tells the customer that rx1 failed
   1005 ms  web restarts

order  verdict  customer heard  tries  waited
rx1    aborted  failed              2     235

lot      stock  reserved
aspirin     10         0
insulin      5         0

customer heard  orders  median wait  longest wait
succeeded            0            -             -
failed               1          235           235
nothing              0            -             -
