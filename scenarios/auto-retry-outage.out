      0 ms  web crashes
      0 ms  app crashes
      0 ms  insulin crashes
      0 ms  web is down, and does nothing about rx1
      0 ms  insulin is down, and does nothing about rx2
     10 ms  insulin restarts
  20000 ms  the customer retries rx1 via app
  20000 ms  app is down, and does nothing about rx1
  20000 ms  the customer retries rx2 via app
  20000 ms  app is down, and does nothing about rx2
  30000 ms  the customer retries rx1 via web
  30000 ms  web is down, and does nothing about rx1
  60000 ms  the customer retries rx1 via web
  60000 ms  web is down, and does nothing about rx1
  60000 ms  the customer retries rx2 via web
  60000 ms  web is down, and does nothing about rx2
 100000 ms  web restarts
 120000 ms  the customer retries rx1 via app
 120000 ms  app is down, and does nothing about rx1
 120000 ms  the customer retries rx2 via app
 120000 ms  app is down, and does nothing about rx2
 150000 ms  app restarts
 180000 ms  the customer retries rx1 via web
 180000 ms  web sends rx1: w1 (2 aspirin) and the record
 180000 ms  the customer retries rx2 via web
 180000 ms  web sends rx2: w1 (9 aspirin) and the record
 180010 ms  rx1 is now committed, though no node knows it yet
 180010 ms  aspirin turns away rx2 w1: refused for good, with only 8 free
 180020 ms  web decides that rx1 is COMMITTED
                record at aspirin: stored, and lists w1
                w1 (2 aspirin): stored
 180020 ms  web tells the customer that rx1 succeeded
 180020 ms  web decides that rx2 is ABORTED
                record at aspirin: stored, and lists w1
                w1 (9 aspirin): refused for good, with only 8 free
 180020 ms  web tells the customer that rx2 failed

order  verdict    customer heard  tries  waited
rx1    committed  succeeded           6  180020
rx2    aborted    failed              5  180020

lot      stock  reserved
aspirin     10         2
insulin      5         0

customer heard  orders  median wait  longest wait
succeeded            1       180020        180020
failed               1       180020        180020
nothing              0            -             -
