      0 ms  web sends rx1: w1 (2 aspirin), w2 (3 insulin) and the record
     10 ms  rx1 is now committed, though no node knows it yet
     20 ms  web decides that rx1 is COMMITTED
                record at aspirin: stored, and lists w1 w2
                w1 (2 aspirin): stored
                w2 (3 insulin): stored
     20 ms  web tells the customer that rx1 succeeded
    100 ms  web sends rx2: w1 (1 aspirin) and the record
    105 ms  web crashes
    110 ms  web is down, and does nothing about rx3
    110 ms  rx2 is now committed, though no node knows it yet
    110 ms  rx2 answer-w1 from aspirin to web is lost
    115 ms  web restarts
    310 ms  aspirin starts a recovery of rx2
    310 ms  aspirin decides that rx2 is COMMITTED
                record at aspirin: stored, and lists w1
                w1 (1 aspirin): stored

order  verdict    customer heard  tries  waited
rx1    committed  succeeded           1      20
rx2    committed  nothing             1       -
rx3    none       nothing             1       -

lot      stock  reserved
aspirin     10         3
insulin      5         3

customer heard  orders  median wait  longest wait
succeeded            1           20            20
failed               0            -             -
nothing              2            -             -
