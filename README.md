# lotcommit

A pharmacy order reserves stock from several lots, each on its own node. The coordinator sends the writes together with a *staging record* that lists them, and the order is committed as soon as all of those are stored, before any node knows it. So the customer has an answer after one round trip, and not two.

A node that finds an order abandoned *recovers* it. It reads the record and checks each listed write. A check that finds its write missing blocks that write for good, so the verdict can't be overturned by a late packet.

This program has the rules that each node follows, a simulated network, and a command that plays crashes and late packets on them and prints each verdict's evidence.

## Running it

    stet build -o tmp/lotcommit
    tmp/lotcommit run scenarios/earlier-write.txt
    tmp/lotcommit random --seed 7 --orders 20 --lots 4
    tmp/lotcommit random --seed 7 --scenario | tmp/lotcommit run - --trace

`run` plays a scenario, and `random` makes one up. `--trace` prints every packet too, and `--scenario` prints the made-up scenario in place of playing it. The exit code is 0 whatever the verdicts are, 2 for a wrong option or scenario, and 3 if output was lost.

In scenarios/earlier-write.txt, the customer changes 1 insulin to 3, the coordinator crashes, and the changed write is late:

    lot aspirin 10
    lot insulin 5
    node web

    at 0 order rx1 via web aspirin 2 insulin 1 insulin 3
    at 5 crash web for 1000
    delay rx1 w3 to insulin by 500

The report has these lines, and ends with each order's verdict and each lot's reserved stock:

    210 ms  aspirin starts a recovery of rx1
    230 ms  aspirin decides that rx1 is ABORTED
                record at aspirin: stored, and lists w1 w3
                w1 (2 aspirin): stored
                w3 (3 insulin): found missing, and blocked for good (the earlier w2 doesn't count)
    510 ms  insulin turns away rx1 w3: found missing, and blocked for good (the earlier w2 doesn't count)

scenarios/ has more, each with its output beside it.

## Scenarios

Each line is a statement, and `#` starts a comment. Times are in milliseconds. A name has to be introduced before it's used.

| Statement | Meaning |
|-|-|
| `lot NAME STOCK` | A node that keeps one lot. It can coordinate and recover too. |
| `node NAME` | A node with no lot. |
| `at TIME order NAME via NODE LOT QUANTITY...` | NODE coordinates an order. Its writes are named w1, w2 and so on, and the first lot keeps its record. If a lot is named twice, both writes are sent and the last is listed. |
| `at TIME crash NODE for TIME` | NODE loses its memory but not its disk, and gets no packets until it restarts. |
| `at TIME recover ORDER via NODE` | NODE takes the order for abandoned, rightly or not. Nodes also do this by themselves, on a timeout. |
| `lose ORDER PACKET to NODE` | The first such packet is lost. |
| `delay ORDER PACKET to NODE by TIME` | It arrives that much later. |
| `repeat ORDER PACKET to NODE after TIME` | It arrives twice. |
| `lose N%`, `delay N% by TIME`, `repeat N% after TIME` | The same by chance, for any packet, with a time of up to TIME. |
| `latency TIME`, `latency TIME to TIME` | How long a packet takes. It's 10 by default. |
| `seed NUMBER` | The seed for all that's left to chance. It's 1 by default. |

A PACKET is `record`, a write such as `w2`, one of those after `check-` or `answer-`, or `verdict`.

A run is kept in memory. 100,000 random orders take about a second and 650 MB, and a million take 14 seconds and 6 GB.

## What's proved

These hold for any number of nodes and orders, however packets are delayed, reordered, repeated or lost, and whenever nodes crash or start recoveries. The model takes it that a node handles one packet as a single step, that its disk survives a crash, and that no packet is forged or damaged.

- **Success is final.** All the verdicts that nodes reach, send or tell a customer about one order are the same.
- **A verdict is "committed" just when the record and every write that it lists are stored,** and that's still so at every later time.
- **What was found missing never lands,** and what was stored stays stored.
- **No earlier write stands in.** A check answers "stored" only if that very write of that very order is stored.
- **A lot never has more reserved than its stock,** counting all that it holds for every order. From the moment that an order is committed, each of its lots holds at least the listed quantity for it. Once a lot has the verdict, it holds exactly that, or nothing if the order is aborted.
- **A verdict's evidence is true, and is enough for it.** Each finding in it is on the disk of the node that made it.

## What's only tested

- That a verdict is reached at all, in one round trip if nothing goes wrong, and that the stock of an abandoned order is released in the end.
- That the coordinator sends the customer's writes, with a record that lists the last one to each lot.
- Reading scenarios, the simulation's timing, and the printed report, including the reason that's given for a blocked write. One test audits the reports of random runs against the packets that they say arrived.

A lot checks at run time that it has stored the write that a commit tells it to keep.

## The code

| In src/ | |
|-|-|
| writes, messages | The protocol's terms |
| lot | One lot's stock, and the fate of each write |
| evidence | The commit rule: which findings add up to a verdict |
| node | What a node does with each order, packet and alarm |
| cluster | The nodes on a network that may do anything, and the proofs about all of them together |
| scenario, parser, packet_names, generator | Scenarios, and reading and making them up |
| simulation, report, main | Playing a scenario, and printing what happened |
