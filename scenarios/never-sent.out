      0 ms  web crashes
    149 ms  web is down, and does nothing about rx1
    150 ms  web restarts
    150 ms  web sends rx2: w1 (2 aspirin) and the record
    160 ms  rx2 is now committed, though no node knows it yet
    170 ms  web decides that rx2 is COMMITTED
                record at aspirin: stored, and lists w1
                w1 (2 aspirin): stored
    170 ms  web tells the customer that rx2 succeeded
    200 ms  app starts a recovery of rx3
    220 ms  app decides that rx3 is ABORTED
                record at insulin: found missing, and blocked for good
    300 ms  app already has a verdict on rx3, and sends nothing
    300 ms  app tells the customer that rx3 failed

order  verdict    customer heard  tries  waited
rx1    none       nothing             1       -
rx2    committed  succeeded           1      20
rx3    aborted    failed              1       0

lot      stock  reserved
aspirin     10         2
insulin      5         0
codeine      4         0

customer heard  orders  median wait  longest wait
succeeded            1           20            20
failed               1            0             0
nothing              1            -             -
