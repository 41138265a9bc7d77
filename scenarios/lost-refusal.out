      0 ms  aspirin crashes
      0 ms  web sends rx1: w1 (2 aspirin), w2 (9 insulin), w3 (4 codeine) and the record
     10 ms  rx1 record from web to aspirin is lost, since its receiver is down
     10 ms  rx1 w1 from web to aspirin is lost, since its receiver is down
     10 ms  insulin turns away rx1 w2: refused for good, with only 5 free
     10 ms  rx1 answer-w2 from insulin to web is lost
    100 ms  web starts a recovery of rx1
    110 ms  rx1 check-record from web to aspirin is lost, since its receiver is down
    210 ms  rx1 check-record from web to aspirin is lost, since its receiver is down
    220 ms  web decides that rx1 is ABORTED
                record at aspirin: no answer yet, but lists w1 w2 w3
                w1 (2 aspirin): no answer yet
                w2 (9 insulin): refused for good, with only 5 free
                w3 (4 codeine): stored
    220 ms  web tells the customer that rx1 failed
    230 ms  rx1 verdict from web to aspirin is lost, since its receiver is down
   1000 ms  app sends rx2: w1 (1 codeine) and the record
   1010 ms  rx2 is now committed, though no node knows it yet
   1020 ms  app decides that rx2 is COMMITTED
                record at codeine: stored, and lists w1
                w1 (1 codeine): stored
   1020 ms  app tells the customer that rx2 succeeded
  60000 ms  aspirin restarts

order  verdict    customer heard  tries  waited
rx1    aborted    failed              1     220
rx2    committed  succeeded           1      20

lot      stock  reserved
aspirin     10         0
insulin      5         0
codeine      4         1

customer heard  orders  median wait  longest wait
succeeded            1           20            20
failed               1          220           220
nothing              0            -             -
