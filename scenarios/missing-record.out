      0 ms  web sends rx1: w1 (2 aspirin), w2 (4 codeine) and the record
      0 ms  rx1 record from web to aspirin is lost
    100 ms  web starts a recovery of rx1
    120 ms  web decides that rx1 is ABORTED
                record at aspirin: found missing, and blocked for good
    120 ms  web tells the customer that rx1 failed
    130 ms  aspirin crashes
    130 ms  rx1 verdict from web to aspirin is lost, since its receiver is down
   1000 ms  app sends rx2: w1 (1 codeine) and the record
   1010 ms  rx2 is now committed, though no node knows it yet
   1020 ms  app decides that rx2 is COMMITTED
                record at codeine: stored, and lists w1
                w1 (1 codeine): stored
   1020 ms  app tells the customer that rx2 succeeded
  60130 ms  aspirin restarts
  60330 ms  aspirin starts a recovery of rx1
  60330 ms  aspirin decides that rx1 is ABORTED
                record at aspirin: found missing, and blocked for good

order  verdict    customer heard  tries  waited
rx1    aborted    failed              1     120
rx2    committed  succeeded           1      20

lot      stock  reserved
aspirin     10         0
insulin      5         0
codeine      4         1

customer heard  orders  median wait  longest wait
succeeded            1           20            20
failed               1          120           120
nothing              0            -             -
