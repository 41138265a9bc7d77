      0 ms  web sends rx1: w1 (2 aspirin), w2 (3 insulin) and the record
      0 ms  rx1 record from web to aspirin will be 500 ms late
      5 ms  web crashes
     20 ms  rx1 answer-w1 from aspirin to web is lost, since its receiver is down
     20 ms  rx1 answer-w2 from insulin to web is lost, since its receiver is down
    210 ms  aspirin starts a recovery of rx1
    210 ms  aspirin decides that rx1 is ABORTED
                record at aspirin: found missing, and blocked for good
    410 ms  insulin starts a recovery of rx1
    430 ms  insulin hears that rx1 is aborted, which ends its recovery
    510 ms  aspirin turns away rx1 record: found missing, and blocked for good
    520 ms  rx1 verdict from aspirin to web is lost, since its receiver is down
   1005 ms  web restarts

order  verdict  customer heard  tries  waited
rx1    aborted  nothing             1       -

lot      stock  reserved
aspirin     10         0
insulin      5         0

customer heard  orders  median wait  longest wait
succeeded            0            -             -
failed               0            -             -
nothing              1            -             -
