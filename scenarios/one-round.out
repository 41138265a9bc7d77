      0 ms  web sends rx1: w1 (2 aspirin), w2 (3 insulin) and the record
      2 ms  app sends rx2: w1 (1 aspirin), w2 (3 insulin) and the record
     10 ms  rx1 is now committed, though no node knows it yet
     12 ms  insulin turns away rx2 w2: refused for good, with only 2 free
     20 ms  web decides that rx1 is COMMITTED
                record at aspirin: stored, and lists w1 w2
                w1 (2 aspirin): stored
                w2 (3 insulin): stored
     20 ms  web tells the customer that rx1 succeeded
     22 ms  app decides that rx2 is ABORTED
                record at aspirin: stored, and lists w1 w2
                w1 (1 aspirin): stored
                w2 (3 insulin): refused for good, with only 2 free
     22 ms  app tells the customer that rx2 failed

order  verdict    customer heard  tries  waited
rx1    committed  succeeded           1      20
rx2    aborted    failed              1      20

lot      stock  reserved
aspirin     10         2
insulin      5         3

customer heard  orders  median wait  longest wait
succeeded            1           20            20
failed               1           20            20
nothing              0            -             -
