# lotcommit

A pharmacy order reserves stock from several lots, each on its own node. The coordinator sends the writes together with a *staging record* that lists them, and the order is committed as soon as all of those are stored, before any node knows it. So the customer has an answer after one round trip, and not two.

A node that finds an order abandoned *recovers* it. It reads the record and checks each listed write. A check that finds its write missing blocks that write for good, so the verdict can't be overturned by a late packet.

A customer who hears nothing can *retry*, at any node. That node sends the same record and writes under the same names, so nothing is reserved twice. The order and each of its retries count as a *try*.

A *coordinator* is any node that took the order or a retry, and hasn't crashed since. It knows what the record lists. So if it hears that a lot has turned away a listed write, it fails the order at once, even with no answer about the record, and sends the verdict to the other lots. The evidence then begins `record at aspirin: no answer yet, but lists w1 w2 w3`, as in scenarios/refused.txt. It also tells the lots if it finds the record missing. And if it has to ask the keeper about the record a second time, it checks the other lots' unanswered writes too.

A coordinator starts a recovery if it has no verdict after 100 ms, or three times the scenario's longest latency if that's more. Delays don't count. The keeper waits twice as long, and another lot four times. Each of these waits is capped at 60,000 ms. So if the latency can be above 60,000 ms, a check may overtake a write, and fail an order that had nothing wrong with it.

This program has the rules that each node follows, a simulated network, and a command that plays crashes and late packets on them and prints each verdict's evidence.

## Running it

    stet build -o tmp/lotcommit
    tmp/lotcommit run scenarios/earlier-write.txt
    tmp/lotcommit random --seed 7 --orders 20 --lots 4
    tmp/lotcommit random --seed 7 --orders 20 --lots 4 --retry 50
    tmp/lotcommit random --seed 7 --scenario | tmp/lotcommit run - --trace

`run` plays a scenario, and `random` makes one up. `--trace` prints every packet too, and `--scenario` prints the made-up scenario in place of playing it. `--retry TIME` adds `retry after TIME via web app` to that scenario. The exit code is 0 whatever the verdicts are, 2 for a wrong option or scenario, 3 if output was lost, 102 if memory was refused, and 141 if the reader went away, as with `| head`.

In scenarios/earlier-write.txt, the customer changes 1 insulin to 3, the coordinator crashes, and the changed write is late:

    lot aspirin 10
    lot insulin 5
    node web

    at 0 order rx1 via web aspirin 2 insulin 1 insulin 3
    at 5 crash web for 1000
    delay rx1 w3 to insulin by 500

The report has these lines:

    210 ms  aspirin starts a recovery of rx1
    230 ms  aspirin decides that rx1 is ABORTED
                record at aspirin: stored, and lists w1 w3
                w1 (2 aspirin): stored
                w3 (3 insulin): found missing, and blocked for good (the earlier w2 doesn't count)
    510 ms  insulin turns away rx1 w3: found missing, and blocked for good (the earlier w2 doesn't count)

It ends with three tables: each order's verdict, with how often its customer tried and how many milliseconds they waited for the first answer; each lot's reserved stock; and the median and longest wait of the customers who heard each answer.

scenarios/ has more, each with its output beside it.

## Scenarios

Each line is a statement, and `#` starts a comment. A line ends with a line feed, a carriage return, or a carriage return and then a line feed. Times are in milliseconds. A name has to be introduced before it's used.

| Statement | Meaning |
|-|-|
| `lot NAME STOCK` | A node that keeps one lot. It can coordinate and recover too. |
| `node NAME` | A node with no lot. |
| `at TIME order NAME via NODE LOT QUANTITY...` | NODE coordinates an order. Its writes are named w1, w2 and so on, and the first lot keeps its record. If a lot is named twice, both writes are sent and the last is listed. |
| `at TIME retry ORDER via NODE` | The customer gives the same order to NODE, which acts as if it were placed there. That can supply a lost write or record, but never one that's blocked or refused. |
| `at TIME crash NODE for TIME` | NODE loses its memory but not its disk, and gets no packets until it restarts. |
| `at TIME recover ORDER via NODE` | NODE takes the order for abandoned, rightly or not. Nodes also do this by themselves, on a timeout. |
| `retry after TIME via NODE...` | Every customer who has heard nothing TIME after ordering retries, and goes on until they hear. TIME is 1 to 60000, and the wait doubles each time, up to 60000. The retries go round the list, from the node after the order's coordinator, or from the first if that isn't listed. |
| `lose ORDER PACKET to NODE` | The first such packet is lost. |
| `delay ORDER PACKET to NODE by TIME` | It arrives that much later. |
| `repeat ORDER PACKET to NODE after TIME` | It arrives twice. |
| `lose N%`, `delay N% by TIME`, `repeat N% after TIME` | The same by chance, for any packet, with a time of up to TIME. |
| `latency TIME`, `latency TIME to TIME` | How long a packet takes. It's 10 by default. |
| `seed NUMBER` | The seed for all that's left to chance. It's 1 by default. |

A PACKET is `record`, a write such as `w2`, one of those after `check-` or `answer-`, or `verdict`.

A run is kept in memory. 100,000 random orders take about a second and 650 MB, and a million take 14 seconds and 6 GB. Each retry that's sent costs about as much as an order. So with `--retry 50`, 100,000 take 2 seconds and 900 MB, and a million take 23 seconds and 8.5 GB. With `--retry 1`, 100,000 take 4 seconds and 1.8 GB. An order's cost grows with the square of its lots, above all when every one of them recovers it: one order of 2,000 lots, with one of them down for a second, takes 7 seconds and 3 GB.

## What's proved

These hold for any number of nodes and orders, however packets are delayed, reordered, repeated or lost, and whenever nodes crash or start recoveries, or customers retry. The model takes it that a node handles one packet as a single step, that its disk survives a crash, and that no packet is forged or damaged. "At once" means within that step.

- **Success is final.** All the verdicts that nodes reach, keep, send or tell a customer about one order are the same.
- **A retry reserves nothing twice.** Every try of an order is the same transaction, with the same writes. At any time, a lot holds nothing for it, or just one of the quantities that it asks of that lot.
- **Success means what the customer asked for.** If a customer is told that an order succeeded, each lot holds at least the order's last quantity for it, and just that once the lot has the verdict. A coordinator that has no verdict yet sends all of the order's writes and no others, with a record that lists just the last one to each lot.
- **A verdict is "committed" just when the record and every write that it lists are stored,** and that's still so at every later time.
- **What was found missing never lands,** even by a retry, and what was stored stays stored.
- **No earlier write stands in.** A check answers "stored" only if that very write of that very order is stored. Only a write's own packet stores it, and no two writes of an order share a number.
- **No write or record is ignored.** One that arrives is stored or refused, and gets a reply. Only a check finds one missing.
- **A lot never has more reserved than the stock that the scenario gives it,** counting all that it holds for every order. From the moment that an order is committed, each of its lots holds at least the listed quantity for it. Once a lot has the verdict, it holds exactly that, or nothing if the order is aborted.
- **A verdict's evidence is true, and is enough for it.** Each finding in it is on the disk of the node that made it. Only an abort can do without an answer about the record, and its evidence then lists just the order's last write to each lot.
- **A coordinator that hears of a refusal fails the order at once.** If it hears that the order's last write to a lot was refused or found missing, it tells the customer, whatever has become of the record. So does a node that remembers such an answer when it takes a try.
- **A coordinator tells every lot.** When it decides an order, it sends the verdict at once to all of the order's other lots, even if it found the record missing.
- **A coordinator doesn't wait for the keeper to ask the other lots.** Once it has begun a recovery, each further round of checks asks about every listed write that it has no answer about, apart from the keeper's, whatever has become of the record.
- **A lot that hears of an abort frees all of the order's stock at once.**
- **The reason for a blocked write is true.** A missing write is set beside the latest earlier one that its lot has stored for the order, if there is one. A write that's refused for want of stock asked for more than other orders had left. Any other refusal is from a lot that has the verdict, or has dealt with a later write of the order.
- **Stock that's held for an undecided order isn't forgotten.** In a simulation, its lot always has an alarm or a restart to come. No node sets an alarm for more than a minute.
- **A recovery ends if its checks are answered.** Suppose that a node's alarm rings twice, and each time its checks and their replies get through. Unless that node crashes meanwhile, it then has the verdict, whatever else happens. What counts as getting through is spelled out in src/progress.stet, and a test shows that it can be met.
- **A coordinator answers its customer, unless it crashes first.** When a run ends, no coordinator has a customer left waiting. But after a crash, a customer who doesn't retry may never hear, even of a committed order.
- **With automatic retries, everyone hears.** When a run ends, some node has told each order's customer the verdict.
- **When a run ends, only committed orders hold stock.** Each lot holds the customer's last quantity for a committed order, and nothing for any other.

Nothing above says how soon a node hears. A verdict can be lost, and isn't repeated, and a node that isn't a coordinator tells no lot when it aborts an order for a missing record. So a failed order's stock can stay held for as long as the record's keeper is down, and then until the next alarm. A customer whose order no lot has turned away can wait that long too, for the keeper or any other lot that's down. REVIEWS.md has examples.

The proofs begin with a scenario's lots and orders as they were read, and end with the nodes' state and what they did. They cover the calls that return, so they don't rule out a panic, except that a commit never tells a lot to keep a write that it lacks.

## What's only tested

- That a run ends at all, which under random loss depends on chance, and that an order succeeds, in one round trip, if there's stock, nothing goes wrong and the latency is at most 60,000 ms.
- That each of a scenario's orders and retries is placed, that a node answers just once for all the tries that it's holding, and that what it tells a customer reaches the report, in that same millisecond.
- That a node that isn't a coordinator sends its verdict to the order's other lots, unless it found the record missing. That only a coordinator checks a write, or decides, without an answer about the record, and the order of its checks.
- Reading scenarios and options, and the ranges that their messages give.
- The simulation's timing: when packets arrive and alarms ring, how long a node waits before a recovery, when and where automatic retries go, and how often chance strikes.
- The printed report, with its counts of tries and its waits. Tests audit the traces of random runs, including ones where lots coordinate, customers retry and much happens at once, line by line, against a plain model of the lots that's fed the packets that the trace says arrived.

## The code

| In src/ | |
|-|-|
| writes, messages | The protocol's terms |
| lot | One lot's stock, and the fate of each write |
| evidence | The commit rule: which findings add up to a verdict |
| node | What a node does with each order, packet and alarm |
| cluster | The nodes on a network that may do anything, and the proofs about all of them together |
| progress | A part of cluster, with the proof that a recovery ends if its checks are answered. The command doesn't run it |
| scenario, parser, packet_names, generator | Scenarios, and reading and making them up |
| simulation, report, main | Playing a scenario, with the proofs that it leaves no stock held and no retrying customer unanswered, and printing what happened |
