      0 ms  web sends rx1: w1 (2 aspirin) and the record
     10 ms  rx1 is now committed, though no node knows it yet
     20 ms  web decides that rx1 is COMMITTED
                record at aspirin: stored, and lists w1
                w1 (2 aspirin): stored
     20 ms  web tells the customer that rx1 succeeded
     50 ms  web sends rx2: w1 (3 aspirin) and the record
     60 ms  rx2 is now committed, though no node knows it yet
     70 ms  web decides that rx2 is COMMITTED
                record at aspirin: stored, and lists w1
                w1 (3 aspirin): stored
     70 ms  web tells the customer that rx2 succeeded

order  verdict    customer heard  tries  waited
rx1    committed  succeeded           1      20
rx2    committed  succeeded           1      20

lot      stock  reserved
aspirin     10         5

customer heard  orders  median wait  longest wait
succeeded            2           20            20
failed               0            -             -
nothing              0            -             -
