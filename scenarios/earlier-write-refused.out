      0 ms  web sends rx1: w1 (2 aspirin), w2 (9 insulin), w3 (3 insulin) and the record
      0 ms  rx1 record from web to aspirin will be 50 ms late
     10 ms  insulin turns away rx1 w2: refused for good, with only 5 free
     60 ms  rx1 is now committed, though no node knows it yet
     70 ms  web decides that rx1 is COMMITTED
                record at aspirin: stored, and lists w1 w3
                w1 (2 aspirin): stored
                w3 (3 insulin): stored
     70 ms  web tells the customer that rx1 succeeded

order  verdict    customer heard  tries  waited
rx1    committed  succeeded           1      70

lot      stock  reserved
aspirin     10         2
insulin      5         3
codeine      4         0

customer heard  orders  median wait  longest wait
succeeded            1           70            70
failed               0            -             -
nothing              0            -             -
