# Reviews

## 2027-01-08, after "Fail a refused order without waiting for its record"

**No bug found.**

### What I tried
- All 16 of the given cases match.
- I wrote a second simulator, after reading the code, and compared whole traces and tables on 30,000 generated scenarios. All were the same. They mix ties, lots that coordinate, lots named twice, both kinds of retry, recoveries before the order, overlapping crashes, and lost, late and repeated packets of every kind. 10,122 have an abort with no answer about the record. Their latency is fixed, and none leaves a fault to chance.
- Edges: the largest times, stocks and quantities, `latency 0`, `lose 99%`, `repeat 100%`, no orders, and options just out of range.
- Text and files: an empty file, a byte order mark, CRLF, bad UTF-8, names that are keywords, numbers, Chinese or emoji, a line cut short, a name given twice, a link, a pipe, a folder, a full disk, and the program's scenario and its report piped back in.
- Size: 100,000 orders take about a second, even in one millisecond, or all refused while the keeper is down. A refused order of 20,000 lots takes 0.1 s, and one that has a refused earlier write to each of them takes 7 s.

### For the owner to decide
These follow NOTES.md or a given case, so they aren't bugs, but each could hurt a user. The inputs go below these lines:

    lot aspirin 10
    lot insulin 5
    lot codeine 4
    node web
    node app

1. **An abort for a missing record is sent to no lot.** The customer hears that rx1 failed at 120 ms, but its codeine stays held until 102,730 ms, and rx2 is refused it. web knows the order's lots, and codeine is up throughout. The ticket says that any verdict is sent to the other lots, but its seventh case has none sent. Should a coordinator send this one too?

       at 0 order rx1 via web aspirin 2 codeine 4
       lose rx1 record to aspirin
       at 130 crash aspirin for 60000
       at 1000 order rx2 via app codeine 1

2. **One lost packet brings the ticket's complaint back.** Add `lose rx1 answer-w2 to web` to the lines below, and the customer waits 102,420 ms. Add `lose rx1 verdict to codeine` in its place, and they hear at 20 ms, but retries at web and app don't send the verdict again. Either way the codeine stays held until 102,730 ms, which is 42 s after aspirin is back, and rx2 is refused it. Should a coordinator ask the lots again, or repeat its verdict?

       at 0 crash aspirin for 60000
       at 0 order rx1 via web aspirin 2 insulin 9 codeine 4
       at 1000 order rx2 via app codeine 1

3. **A customer who doesn't retry can have stock reserved and never hear of it.** rx1 is committed, and keeps all the codeine. Should retries be on by default?

       at 0 order rx1 via web aspirin 2 codeine 4
       at 5 crash web for 100

4. **An order can be refused for stock that nobody wants.** rx1 is committed at 10 ms for 1 codeine, but the lot holds 4 until it has the verdict. So rx2 is refused for good, "with only 0 free", and 3 are left over. Should it wait?

       at 0 order rx1 via web aspirin 2 codeine 4 codeine 1
       at 15 order rx2 via app codeine 1

5. **`random` accepts more orders than most machines can hold.** A million took 13 s and 6 GB. At that rate the 25 million that it allows need 150 GB, which I didn't try. Should the limit be lower?

## 2027-01-08, a second review of the same code

**No bug found.**

### What I tried
- Chance, which the first review left out: 40,000 generated scenarios with varying latency and random loss, delay and repeats, mixed with crashes, recoveries and both kinds of retry. A checker of my own, written after reading the code, followed each trace. It checked the verdicts, that each finding in the evidence was true and had reached its decider since its last crash, that customers were told in the right millisecond, the retries' times and nodes, and all three tables. All passed, and it caught all of 708 reports that I'd doctored. It doesn't check when alarms ring.
- On 8,000 of those, the report is the same with an idle node added, with every time moved up by 4,294,000,000 (but for the times), and without `--trace` (but for the arrivals). For 8,000 seeds, `random` prints just what `run` does for its `--scenario`. Over 50,000 writes, loss, delay and repeats strike at their stated rates.
- Text: signed, hex, decimal and non-ASCII numbers, tabs, no-break spaces, escape codes and NUL in names, and a scenario given twice.
- Files: one replaced during a run, a pipe that pauses mid-line, closed input and output, and limits on file size and memory. Exit codes 2, 3, 102 and 141 are as README.md says.
- Size: a million lots, one lot named 50,000 times in an order, and 100,000 crashes, faults, retries of one order or nodes to retry at. None took over about 4 s.

### For the owner to decide
None of these breaks a stated rule, but each could hurt a user. The inputs go below the same five lines as above.

6. **The ticket's 102,420 ms wait remains when the lot that's down is the one that fails the order.** codeine is back at 60,000 ms, but has stored nothing, and nobody asks it for another 42 s. Until then the customer waits and all the aspirin stays held, so rx2 is refused it after every node has been up for 40 s. Should a recovery's longest wait be shorter than a minute?

       at 0 crash codeine for 60000
       at 0 order rx1 via web aspirin 10 codeine 4
       at 100000 order rx2 via app aspirin 1

7. **On a slow network, orders fail with enough stock and no fault or crash.** After 100 ms the coordinator checks its own order, and the check can overtake the record and block it. With these lines rx1 fails at 316 ms. It fails for 219 of the seeds 1 to 1,000, and for 884 with `latency 10 to 1000`. Should the timeouts follow the latency, or be settable?

       latency 50 to 300
       seed 8
       at 0 order rx1 via web aspirin 2 codeine 4

8. **Two orders for the last stock can both fail, and leave it all unsold.** Each gets one lot first, and is refused for good at the other, so retries don't help. Via web and app, with `latency 5 to 20`, both fail for 488 of 1,000 seeds. Should one of them win?

       at 0 order rx1 via aspirin aspirin 10 codeine 4
       at 0 order rx2 via codeine aspirin 10 codeine 4

9. **A long outage costs far more memory than README.md's figures suggest.** With the keeper down for a day, just 1,000 orders of three well-stocked lots take 1.8 GB and print 390 MB without `--trace`, since each lost check has a line. With `retry after 50 via web app` they take 5 GB and 9 s, and print 950 MB. Should repeated losses be summed up?

10. **A scenario whose lines end in a lone CR can be played as empty, with no warning.** If it begins with a comment, the whole file is that comment. `tr '\n' '\r' < scenarios/refused.txt | tmp/main run -` prints empty tables and exits with 0. Such files are rare, so I didn't count it as a bug. Should it be refused?
