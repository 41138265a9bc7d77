      0 ms  web sends rx1: w1 (2 aspirin), w2 (4 codeine) and the record
      0 ms  rx1 record from web to aspirin is lost
      5 ms  web crashes
     10 ms  rx1 w1 from web to aspirin arrives
     10 ms  rx1 w2 from web to codeine arrives
     15 ms  web restarts
     20 ms  rx1 answer-w1 from aspirin to web arrives
     20 ms  rx1 answer-w2 from codeine to web arrives
     50 ms  app starts a recovery of rx1
     60 ms  rx1 check-record from app to aspirin arrives
     70 ms  rx1 answer-record from aspirin to app arrives
     70 ms  app decides that rx1 is ABORTED
                record at aspirin: found missing, and blocked for good
    210 ms  aspirin starts a recovery of rx1
    210 ms  rx1 check-record from aspirin to aspirin arrives
    210 ms  rx1 answer-record from aspirin to aspirin arrives
    210 ms  aspirin decides that rx1 is ABORTED
                record at aspirin: found missing, and blocked for good
    410 ms  codeine starts a recovery of rx1
    420 ms  rx1 check-record from codeine to aspirin arrives
    430 ms  rx1 verdict from aspirin to codeine arrives
    430 ms  codeine hears that rx1 is aborted, which ends its recovery

order  verdict  customer heard  tries  waited
rx1    aborted  nothing             1       -

lot      stock  reserved
aspirin     10         0
insulin      5         0
codeine      4         0

customer heard  orders  median wait  longest wait
succeeded            0            -             -
failed               0            -             -
nothing              1            -             -
