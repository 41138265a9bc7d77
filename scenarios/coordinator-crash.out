      0 ms  web sends rx1: w1 (2 aspirin), w2 (3 insulin) and the record
      5 ms  web crashes
     10 ms  rx1 is now committed, though no node knows it yet
     20 ms  rx1 answer-record from aspirin to web is lost, since its receiver is down
     20 ms  rx1 answer-w1 from aspirin to web is lost, since its receiver is down
     20 ms  rx1 answer-w2 from insulin to web is lost, since its receiver is down
    210 ms  aspirin starts a recovery of rx1
    230 ms  aspirin decides that rx1 is COMMITTED
                record at aspirin: stored, and lists w1 w2
                w1 (2 aspirin): stored
                w2 (3 insulin): stored
   1005 ms  web restarts

order  verdict    customer heard  tries  waited
rx1    committed  nothing             1       -

lot      stock  reserved
aspirin     10         2
insulin      5         3

customer heard  orders  median wait  longest wait
succeeded            0            -             -
failed               0            -             -
nothing              1            -             -
