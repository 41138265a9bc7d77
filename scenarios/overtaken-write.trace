      0 ms  web sends rx1: w1 (2 aspirin), w2 (5 insulin), w3 (1 insulin) and the record
      0 ms  rx1 w2 from web to insulin will be 5 ms late
      0 ms  rx1 w3 from web to insulin will arrive again 7 ms later
     10 ms  rx1 record from web to aspirin arrives
     10 ms  rx1 w1 from web to aspirin arrives
     10 ms  rx1 w3 from web to insulin arrives
     10 ms  rx1 is now committed, though no node knows it yet
     15 ms  rx1 w2 from web to insulin arrives
     15 ms  insulin turns away rx1 w2: refused for good, since a later write to the lot has replaced it
     17 ms  rx1 w3 from web to insulin arrives
     20 ms  rx1 answer-record from aspirin to web arrives
     20 ms  rx1 answer-w1 from aspirin to web arrives
     20 ms  rx1 answer-w3 from insulin to web arrives
     20 ms  web decides that rx1 is COMMITTED
                record at aspirin: stored, and lists w1 w3
                w1 (2 aspirin): stored
                w3 (1 insulin): stored
     20 ms  web tells the customer that rx1 succeeded
     25 ms  rx1 answer-w2 from insulin to web arrives
     27 ms  rx1 answer-w3 from insulin to web arrives
     30 ms  rx1 verdict from web to aspirin arrives
     30 ms  rx1 verdict from web to insulin arrives
note: a fault for rx1 check-w1 to aspirin found no packet to happen to

order  verdict    customer heard  tries  waited
rx1    committed  succeeded           1      20

lot      stock  reserved
aspirin     10         2
insulin      5         1
codeine      4         0

customer heard  orders  median wait  longest wait
succeeded            1           20            20
failed               0            -             -
nothing              0            -             -
