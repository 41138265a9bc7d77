      0 ms  web sends rx1: w1 (2 aspirin), w2 (4 codeine) and the record
    282 ms  rx1 is now committed, though no node knows it yet
    401 ms  web decides that rx1 is COMMITTED
                record at aspirin: stored, and lists w1 w2
                w1 (2 aspirin): stored
                w2 (4 codeine): stored
    401 ms  web tells the customer that rx1 succeeded

order  verdict    customer heard  tries  waited
rx1    committed  succeeded           1     401

lot      stock  reserved
aspirin     10         2
insulin      5         0
codeine      4         4

customer heard  orders  median wait  longest wait
succeeded            1          401           401
failed               0            -             -
nothing              0            -             -
