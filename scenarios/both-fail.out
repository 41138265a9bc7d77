      0 ms  aspirin sends rx1: w1 (10 aspirin), w2 (4 codeine) and the record
      0 ms  codeine sends rx2: w1 (10 aspirin), w2 (4 codeine) and the record
     10 ms  codeine turns away rx1 w2: refused for good, with only 0 free
     10 ms  aspirin turns away rx2 w1: refused for good, with only 0 free
     20 ms  aspirin decides that rx1 is ABORTED
                record at aspirin: stored, and lists w1 w2
                w1 (10 aspirin): stored
                w2 (4 codeine): refused for good, with only 0 free
     20 ms  aspirin tells the customer that rx1 failed
     20 ms  codeine decides that rx2 is ABORTED
                record at aspirin: stored, and lists w1 w2
                w1 (10 aspirin): refused for good, with only 0 free
                w2 (4 codeine): stored
     20 ms  codeine tells the customer that rx2 failed

order  verdict  customer heard  tries  waited
rx1    aborted  failed              1      20
rx2    aborted  failed              1      20

lot      stock  reserved
aspirin     10         0
insulin      5         0
codeine      4         0

customer heard  orders  median wait  longest wait
succeeded            0            -             -
failed               2           20            20
nothing              0            -             -
