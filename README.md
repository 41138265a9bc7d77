# lotcommit

lotcommit is for developers of an online pharmacy who want to reserve stock from several lots in one network round trip, and not two. It has the rules that each machine follows, and a command that plays them on a simulated network, through crashes and lost or late packets. The command prints whether each order went through, and the evidence for that.

A *lot* is a stock of one drug, which is kept on its own machine, or *node*. The node that takes a customer's order is its *coordinator*. It sends each lot a *write*, which asks for a quantity. At the same time it sends a staging *record*, which lists those writes, to the order's first lot, which is called the *keeper*. The order is *committed* as soon as the record and the listed writes are stored, before any node knows it.

A node that finds an order abandoned *recovers* it, by reading the record and checking each listed write. A check that finds a write or the record missing *blocks* it for good, and the order is then *aborted*. So no late packet can overturn a *verdict*, which is a node's conclusion that the order is committed or aborted.

## An example

A *scenario* says which nodes there are, what's ordered and what goes wrong. This is scenarios/earlier-write.txt, in which the coordinator crashes and a write is late. Times are in milliseconds, and the order's three writes are named w1, w2 and w3.

    # The customer changes 1 insulin to 3, so the record lists w3 and not w2. Only w2 arrives in time.
    # The lot has a write from this very order, but it isn't the listed one.
    lot aspirin 10
    lot insulin 5
    node web

    at 0 order rx1 via web aspirin 2 insulin 1 insulin 3
    at 5 crash web for 1000
    delay rx1 w3 to insulin by 500

Build the program and play the scenario, from the top of this project:

    stet build -o tmp/lotcommit
    tmp/lotcommit run scenarios/earlier-write.txt

The second command prints this report:

          0 ms  web sends rx1: w1 (2 aspirin), w2 (1 insulin), w3 (3 insulin) and the record
          0 ms  rx1 w3 from web to insulin will be 500 ms late
          5 ms  web crashes
         20 ms  rx1 answer-record from aspirin to web is lost, since its receiver is down
         20 ms  rx1 answer-w1 from aspirin to web is lost, since its receiver is down
         20 ms  rx1 answer-w2 from insulin to web is lost, since its receiver is down
        210 ms  aspirin starts a recovery of rx1
        230 ms  aspirin decides that rx1 is ABORTED
                    record at aspirin: stored, and lists w1 w3
                    w1 (2 aspirin): stored
                    w3 (3 insulin): found missing, and blocked for good (the earlier w2 doesn't count)
        510 ms  insulin turns away rx1 w3: found missing, and blocked for good (the earlier w2 doesn't count)
        520 ms  rx1 verdict from insulin to web is lost, since its receiver is down
       1005 ms  web restarts

    order  verdict  customer heard  tries  waited
    rx1    aborted  nothing             1       -

    lot      stock  reserved
    aspirin     10         0
    insulin      5         0

    customer heard  orders  median wait  longest wait
    succeeded            0            -             -
    failed               0            -             -
    nothing              1            -             -

The keeper, aspirin, gets no verdict from web, so it recovers the order. It finds w3 missing, and the three lines below its verdict are its evidence. When w3 does arrive, it's turned away, and no stock stays reserved.

Every report ends with these three tables. The first gives each order's verdict, how often its customer tried, and how many milliseconds they waited for the first answer. The second gives each lot's reserved stock. The third gives the median and longest wait of the customers who heard each answer.

scenarios/ has more examples. Beside each is its report, in a .out file, or its report with every packet, in a .trace file.

## Commands

    tmp/lotcommit run scenarios/retry.txt --trace
    tmp/lotcommit random --seed 7 --orders 20 --lots 4
    tmp/lotcommit random --seed 7 --orders 20 --lots 4 --retry 50
    tmp/lotcommit random --seed 7 --scenario | tmp/lotcommit run - --trace

`run` plays a scenario from a file, or from standard input if the file is `-`. `random` makes one up and plays it. With either, `--trace` prints every packet too. With `random`, `--scenario` prints the scenario in place of playing it, and `--retry TIME` adds the line `retry after TIME via web app`, so that customers who hear nothing try again.

The exit code is 0 whatever the verdicts are, 2 for a wrong option or scenario, 3 if output was lost, 102 if memory was refused, and 141 if the reader went away, as with `| head`.

## How an order is decided

**Writes.** A lot stores a write and *holds* its quantity, or else *refuses* it for good, as it does when it has too little stock. If an order names a lot twice, both writes are sent, but only the last is listed. The order can commit whatever becomes of the *earlier* one.

**Retries.** A customer who hears nothing can *retry*, at any node. That node sends the same record and writes under the same names, so nothing is reserved twice. The order and each of its retries count as a *try*, and any node that took a try, and hasn't crashed since, is a coordinator. It tells the customer that the order *succeeded* if it's committed, and that it *failed* if it's aborted.

**Failing early.** A coordinator knows what the record lists, while any other node has to read it first. So if a coordinator hears that a lot has turned away a listed write, it fails the order at once, even with no answer about the record. The evidence then begins `record at aspirin: no answer yet, but lists w1 w2 w3`, as in scenarios/refused.txt.

**Timeouts.** A node that's waiting for a verdict sets an *alarm*, and starts a recovery when it rings. A coordinator waits 100 ms, or three times the scenario's longest latency if that's more. The *latency* is how long a packet takes, and delays don't count toward it. The keeper waits twice as long as a coordinator, and another lot four times. Each of these waits is capped at 60,000 ms.

## Writing a scenario

Each line is a statement, and `#` starts a comment. A line ends with a line feed, a carriage return, or a carriage return and then a line feed. Times are in milliseconds. A name has to be introduced before it's used.

| Statement | Meaning |
|-|-|
| `lot NAME STOCK` | A node that keeps one lot. It can coordinate and recover too. |
| `node NAME` | A node with no lot. |
| `at TIME order NAME via NODE LOT QUANTITY...` | NODE coordinates an order. Its writes are named w1, w2 and so on, and the first lot is its keeper. A lot may be named more than once. |
| `at TIME retry ORDER via NODE` | The customer gives the same order to NODE, which acts as if it were placed there. That can supply a lost write or record, but never one that's blocked or refused. |
| `at TIME crash NODE for TIME` | NODE loses its memory but not its disk, and gets no packets until it restarts. |
| `at TIME recover ORDER via NODE` | NODE takes the order for abandoned, rightly or not. Nodes also do this by themselves, on a timeout. |
| `retry after TIME via NODE...` | Every customer who has heard nothing TIME after ordering retries, and goes on until they hear. TIME is 1 to 60000, and the wait doubles each time, up to 60000. The retries go round the list, from the node after the order's coordinator, or from the first if that isn't listed. |
| `lose ORDER PACKET to NODE` | The first such packet is lost. |
| `delay ORDER PACKET to NODE by TIME` | It arrives that much later. |
| `repeat ORDER PACKET to NODE after TIME` | It arrives twice. |
| `lose N%`, `delay N% by TIME`, `repeat N% after TIME` | The same by chance, for any packet, with a time of up to TIME. |
| `latency TIME`, `latency TIME to TIME` | How long a packet takes. It's 10 by default. |
| `seed NUMBER` | The seed for all that's left to chance. It's 1 by default. |

A PACKET is `record`, a write such as `w2`, one of those after `check-` or `answer-`, or `verdict`.

## What's proved

These hold for any number of nodes and orders, however packets are delayed, reordered, repeated or lost, and whenever nodes crash or start recoveries, or customers retry. The model takes it that a node handles one packet as a single step, that its disk survives a crash, and that no packet is forged or damaged. "At once" means within that step.

The proofs begin with a scenario's lots and orders as they were read, and end with the nodes' state and what they did. They cover the calls that return, so they don't rule out a panic, except that a commit never tells a lot to keep a write that it lacks.

### The main promises

These are what the brief, SPEC.md, asks for.

- **A verdict is "committed" just when the record and every write that it lists are stored,** and that's still so at every later time.
- **Success is final.** All the verdicts that nodes reach, keep, send or tell a customer about one order are the same.
- **What was found missing never lands,** even by a retry, and what was stored stays stored.
- **No earlier write stands in.** A check answers "stored" only if that very write of that very order is stored. Only a write's own packet stores it, and no two writes of an order share a number.
- **A lot never has more reserved than the stock that the scenario gives it,** counting all that it holds for every order. From the moment that an order is committed, each of its lots holds at least the listed quantity for it. Once a lot has the verdict, it holds exactly that, or nothing if the order is aborted.
- **A verdict's evidence is true, and is enough for it.** Each answer in it is on the disk of the node that gave it. Only an abort can do without an answer about the record, and its evidence then lists just the order's last write to each lot.

### What a customer gets

- **Success means what the customer asked for.** If a customer is told that an order succeeded, each lot holds at least the order's last quantity for it, and just that once the lot has the verdict. A coordinator that has no verdict yet sends all of the order's writes and no others, with a record that lists just the last one to each lot.
- **A retry reserves nothing twice.** Every try of an order has the same name and the same writes. At any time, a lot holds nothing for it, or just one of the quantities that it asks of that lot.
- **A coordinator that hears of a refusal fails the order at once.** If it hears that the order's last write to a lot was refused or found missing, it tells the customer, whatever has become of the record. So does a node that remembers such an answer when it takes a try.
- **A coordinator answers its customer, unless it crashes first.** When a run ends, no coordinator has a customer left waiting.
- **With automatic retries, everyone hears.** When a run ends, some node has told each order's customer the verdict.

### How stock is freed

- **A coordinator tells every lot.** When it decides an order, it sends the verdict at once to all of the order's other lots, even if it found the record missing.
- **A lot that hears of an abort frees all of the order's stock at once.**
- **Stock that's held for an undecided order isn't forgotten.** In a simulation, its lot always has an alarm or a restart to come. No node sets an alarm for more than a minute.
- **When a run ends, only committed orders hold stock.** Each lot holds the customer's last quantity for a committed order, and nothing for any other.

### How nodes ask and answer

- **No write or record is ignored.** One that arrives is stored or refused, and gets a reply. Only a check finds one missing.
- **The reason for a blocked write is true.** A missing write is set beside the latest earlier one that its lot has stored for the order, if there is one. A write that's refused for want of stock asked for more than other orders had left. Any other refusal is from a lot that has the verdict, or has dealt with a later write of the order.
- **A coordinator doesn't wait for the keeper to ask the other lots.** Once it has begun a recovery, each further round of checks asks about every listed write that it has no answer about, apart from the keeper's, whatever has become of the record.
- **A recovery ends if its checks are answered.** Suppose that a node's alarm rings twice, and each time its checks and their replies get through. Unless that node crashes meanwhile, it then has the verdict, whatever else happens. What counts as getting through is spelled out in src/cluster/progress.stet, and a test shows that it can be met.

## What's only tested

- A run ends at all, which under random loss depends on chance.
- An order succeeds, in one round trip, if there's stock, nothing goes wrong and the latency is at most 60,000 ms.
- Each of a scenario's orders and retries is placed, and a node answers just once for all the tries that it's holding. What it tells a customer reaches the report, in that same millisecond.
- A node that isn't a coordinator sends its verdict to the order's other lots, unless it found the record missing.
- Only a coordinator checks a write, or decides, without an answer about the record. The order of its checks is only tested too.
- Scenarios and options are read correctly, and their messages give the right ranges.
- The simulation keeps time correctly. That covers when packets arrive and alarms ring, how long a node waits before a recovery, when and where automatic retries go, and how often chance strikes.
- The printed report is true, with its counts of tries and its waits. Tests audit the traces of random runs line by line, against a plain model of the lots that's fed the packets that the trace says arrived. In some of those runs, lots coordinate, customers retry and much happens at once.

## Limits

- **Two orders for the last stock can both fail.** Stock that's held for an undecided order counts as reserved, and another order doesn't wait for it, even if it's released a moment later. So each can get one lot and be refused at the other, as in scenarios/both-fail.txt. A retry doesn't help, since a refusal is for good.
- **A failed order's stock can stay held for a long time.** No proof says how soon a node hears. A verdict can be lost, and isn't repeated, and a node that isn't a coordinator tells no lot when it aborts an order for a missing record. So the stock can stay held for as long as the keeper is down, and then until the next alarm.
- **A customer can wait that long too,** for the keeper or any other lot that's down, if no lot has turned their order away.
- **A customer may never hear, even of a committed order.** That happens if each of their tries went to a node that was down, or that crashed before the verdict. Automatic retries prevent it.
- **A very slow network can fail a good order.** If the latency can be above 60,000 ms, a check may overtake a write and block it.

## Costs

A run is kept in memory. Each retry that's sent costs about as much as an order. An order's cost grows with the square of its lots, above all when every one of them recovers it. A long outage is costly too, since every loss has its line in the report. These figures are approximate.

| Run | Time | Memory |
|-|-|-|
| 100,000 random orders | 1 second | 650 MB |
| 100,000 random orders with `--retry 50` | 2 seconds | 900 MB |
| 100,000 random orders with `--retry 1` | 4 seconds | 1.8 GB |
| A million random orders | 14 seconds | 6 GB |
| A million random orders with `--retry 50` | 23 seconds | 8.5 GB |
| 1,000 orders of three lots, with the keeper down for a day | 2 seconds | 1.8 GB |
| One order of 2,000 lots, with one of them down for a second | 7 seconds | 3 GB |
| One order of 2,000 lots at `latency 0 to 60000` | 13 seconds | 2 GB |

## The code

| In src/ | |
|-|-|
| writes, messages | The protocol's terms |
| lot | One lot's stock, and the fate of each write |
| evidence | The commit rule: which findings add up to a verdict |
| node | What a node does with each order, packet and alarm |
| cluster | The nodes on a network that may do anything, and what each step keeps true |
| cluster/promises | The lemmas behind the promises above that concern all the nodes together |
| cluster/progress | The proof that a recovery ends if its checks are answered. The command doesn't run it |
| cluster/terms, cluster/lemmas | The terms that the cluster's claims use, and the steps toward its proofs |
| scenario, parser, packet_names, generator | Scenarios, and reading and making them up |
| simulation, report, main | Playing a scenario, with the proofs that it leaves no stock held and no retrying customer unanswered, and printing what happened |

A module's tests are beside it, in a .tests file. They have three helpers: audit.tests checks a trace against the plain model, draw.tests makes up scenarios, and ranges.tests tries the numbers that a message offers. The scripts in test/ run the built program. The audit, the tests' models and the spec functions must stay independent of the code that they check, even where they look like copies of it.
