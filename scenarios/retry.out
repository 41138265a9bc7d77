      0 ms  web sends rx1: w1 (2 aspirin), w2 (5 insulin) and the record
      5 ms  web crashes
     10 ms  rx1 is now committed, though no node knows it yet
     20 ms  rx1 answer-record from aspirin to web is lost, since its receiver is down
     20 ms  rx1 answer-w1 from aspirin to web is lost, since its receiver is down
     20 ms  rx1 answer-w2 from insulin to web is lost, since its receiver is down
     50 ms  the customer retries rx1 via app
     50 ms  app sends rx1: w1 (2 aspirin), w2 (5 insulin) and the record
     60 ms  the customer retries rx1 via web
     60 ms  web is down, and does nothing about rx1
     70 ms  app decides that rx1 is COMMITTED
                record at aspirin: stored, and lists w1 w2
                w1 (2 aspirin): stored
                w2 (5 insulin): stored
     70 ms  app tells the customer that rx1 succeeded
    300 ms  the customer retries rx1 via insulin
    300 ms  insulin already has a verdict on rx1, and sends nothing
    300 ms  insulin tells the customer that rx1 succeeded
   1005 ms  web restarts

order  verdict    customer heard  tries  waited
rx1    committed  succeeded           4      70

lot      stock  reserved
aspirin     10         2
insulin      5         5

customer heard  orders  median wait  longest wait
succeeded            1           70            70
failed               0            -             -
nothing              0            -             -
