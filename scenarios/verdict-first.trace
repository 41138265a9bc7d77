      0 ms  web sends rx1: w1 (2 aspirin), w2 (9 insulin) and the record
      0 ms  rx1 record from web to aspirin will be 500 ms late
      0 ms  rx1 w1 from web to aspirin will be 500 ms late
     10 ms  rx1 w2 from web to insulin arrives
     10 ms  insulin turns away rx1 w2: refused for good, with only 5 free
     20 ms  rx1 answer-w2 from insulin to web arrives
     20 ms  web decides that rx1 is ABORTED
                record at aspirin: no answer yet, but lists w1 w2
                w1 (2 aspirin): no answer yet
                w2 (9 insulin): refused for good, with only 5 free
     20 ms  web tells the customer that rx1 failed
     30 ms  rx1 verdict from web to aspirin arrives
     30 ms  rx1 verdict from web to insulin arrives
    510 ms  rx1 record from web to aspirin arrives
    510 ms  rx1 w1 from web to aspirin arrives
    510 ms  aspirin turns away rx1 w1: refused for good, since the verdict came first
    520 ms  rx1 verdict from aspirin to web arrives
    520 ms  rx1 verdict from aspirin to web arrives

order  verdict  customer heard  tries  waited
rx1    aborted  failed              1      20

lot      stock  reserved
aspirin     10         0
insulin      5         0
codeine      4         0

customer heard  orders  median wait  longest wait
succeeded            0            -             -
failed               1           20            20
nothing              0            -             -
