      0 ms  insulin sends rx1: w1 (2 aspirin), w2 (9 insulin) and the record
      0 ms  insulin turns away rx1 w2: refused for good, with only 5 free
      0 ms  insulin decides that rx1 is ABORTED
                record at aspirin: no answer yet, but lists w1 w2
                w1 (2 aspirin): no answer yet
                w2 (9 insulin): refused for good, with only 5 free
      0 ms  insulin tells the customer that rx1 failed

order  verdict  customer heard  tries  waited
rx1    aborted  failed              1       0

lot      stock  reserved
aspirin     10         0
insulin      5         0
codeine      4         0

customer heard  orders  median wait  longest wait
succeeded            0            -             -
failed               1            0             0
nothing              0            -             -
