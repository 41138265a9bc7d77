      0 ms  aspirin crashes
      0 ms  web sends rx1: w1 (2 aspirin), w2 (9 insulin), w3 (4 codeine) and the record
     10 ms  rx1 record from web to aspirin is lost, since its receiver is down
     10 ms  rx1 w1 from web to aspirin is lost, since its receiver is down
     10 ms  insulin turns away rx1 w2: refused for good, with only 5 free
     20 ms  web decides that rx1 is ABORTED
                record at aspirin: no answer yet, but lists w1 w2 w3
                w1 (2 aspirin): no answer yet
                w2 (9 insulin): refused for good, with only 5 free
                w3 (4 codeine): no answer yet
     20 ms  web tells the customer that rx1 failed
     30 ms  rx1 verdict from web to aspirin is lost, since its receiver is down
    100 ms  app sends rx2: w1 (1 codeine) and the record
    110 ms  rx2 is now committed, though no node knows it yet
    120 ms  app decides that rx2 is COMMITTED
                record at codeine: stored, and lists w1
                w1 (1 codeine): stored
    120 ms  app tells the customer that rx2 succeeded
  60000 ms  aspirin restarts

order  verdict    customer heard  tries  waited
rx1    aborted    failed              1      20
rx2    committed  succeeded           1      20

lot      stock  reserved
aspirin     10         0
insulin      5         0
codeine      4         1

customer heard  orders  median wait  longest wait
succeeded            1           20            20
failed               1           20            20
nothing              0            -             -
