      0 ms  web sends rx1: w1 (2 aspirin), w2 (3 insulin) and the record
      0 ms  rx1 w2 from web to insulin is lost
     20 ms  the customer retries rx1 via app
     20 ms  app sends rx1: w1 (2 aspirin), w2 (3 insulin) and the record
     30 ms  rx1 is now committed, though no node knows it yet
     40 ms  app decides that rx1 is COMMITTED
                record at aspirin: stored, and lists w1 w2
                w1 (2 aspirin): stored
                w2 (3 insulin): stored
     40 ms  app tells the customer that rx1 succeeded
    100 ms  web starts a recovery of rx1
    120 ms  web hears that rx1 is committed, which ends its recovery
    120 ms  web tells the customer that rx1 succeeded
    200 ms  app sends rx2: w1 (1 aspirin) and the record
    210 ms  rx2 is now committed, though no node knows it yet
    220 ms  app decides that rx2 is COMMITTED
                record at aspirin: stored, and lists w1
                w1 (1 aspirin): stored
    220 ms  app tells the customer that rx2 succeeded
    300 ms  app sends rx3: w1 (3 insulin) and the record
    310 ms  insulin turns away rx3 w1: refused for good, with only 2 free
    320 ms  app decides that rx3 is ABORTED
                record at insulin: stored, and lists w1
                w1 (3 insulin): refused for good, with only 2 free
    320 ms  app tells the customer that rx3 failed

order  verdict    customer heard  tries  waited
rx1    committed  succeeded           2      40
rx2    committed  succeeded           1      20
rx3    aborted    failed              1      20

lot      stock  reserved
aspirin     10         3
insulin      5         3

customer heard  orders  median wait  longest wait
succeeded            2           20            40
failed               1           20            20
nothing              0            -             -
