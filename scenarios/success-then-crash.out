      0 ms  web sends rx1: w1 (2 aspirin), w2 (3 insulin) and the record
     10 ms  rx1 is now committed, though no node knows it yet
     20 ms  web decides that rx1 is COMMITTED
                record at aspirin: stored, and lists w1 w2
                w1 (2 aspirin): stored
                w2 (3 insulin): stored
     20 ms  web tells the customer that rx1 succeeded
     20 ms  rx1 verdict from web to aspirin is lost
     20 ms  rx1 verdict from web to insulin is lost
     25 ms  web crashes
     25 ms  aspirin crashes
     25 ms  insulin crashes
     75 ms  aspirin restarts
     75 ms  insulin restarts
    100 ms  insulin starts a recovery of rx1
    115 ms  aspirin starts a recovery of rx1
    135 ms  aspirin decides that rx1 is COMMITTED
                record at aspirin: stored, and lists w1 w2
                w1 (2 aspirin): stored
                w2 (3 insulin): stored
    140 ms  insulin decides that rx1 is COMMITTED
                record at aspirin: stored, and lists w1 w2
                w1 (2 aspirin): stored
                w2 (3 insulin): stored
   1025 ms  web restarts

order  verdict    customer heard  tries  waited
rx1    committed  succeeded           1      20

lot      stock  reserved
aspirin     10         2
insulin      5         3

customer heard  orders  median wait  longest wait
succeeded            1           20            20
failed               0            -             -
nothing              0            -             -
