# Reviews

## 2027-01-08, after "Fail a refused order without waiting for its record"

**No bug found.**

### What I tried
- All 16 of the given cases match.
- I wrote a second simulator, after reading the code, and compared whole traces and tables on 30,000 generated scenarios. All were the same. They mix ties, lots that coordinate, lots named twice, both kinds of retry, recoveries before the order, overlapping crashes, and lost, late and repeated packets of every kind. 10,122 have an abort with no answer about the record. Their latency is fixed, and none leaves a fault to chance.
- Edges: the largest times, stocks and quantities, `latency 0`, `lose 99%`, `repeat 100%`, no orders, and options just out of range.
- Text and files: an empty file, a byte order mark, CRLF, bad UTF-8, names that are keywords, numbers, Chinese or emoji, a line cut short, a name given twice, a link, a pipe, a folder, a full disk, and the program's scenario and its report piped back in.
- Size: 100,000 orders take about a second, even in one millisecond, or all refused while the keeper is down. A refused order of 20,000 lots takes 0.1 s, and one that has a refused earlier write to each of them takes 7 s.

### For the owner to decide
These follow NOTES.md or a given case, so they aren't bugs, but each could hurt a user. The inputs go below these lines:

    lot aspirin 10
    lot insulin 5
    lot codeine 4
    node web
    node app

1. **An abort for a missing record is sent to no lot.** The customer hears that rx1 failed at 120 ms, but its codeine stays held until 102,730 ms, and rx2 is refused it. web knows the order's lots, and codeine is up throughout. The ticket says that any verdict is sent to the other lots, but its seventh case has none sent. Should a coordinator send this one too?

       at 0 order rx1 via web aspirin 2 codeine 4
       lose rx1 record to aspirin
       at 130 crash aspirin for 60000
       at 1000 order rx2 via app codeine 1

2. **One lost packet brings the ticket's complaint back.** Add `lose rx1 answer-w2 to web` to the lines below, and the customer waits 102,420 ms. Add `lose rx1 verdict to codeine` in its place, and they hear at 20 ms, but retries at web and app don't send the verdict again. Either way the codeine stays held until 102,730 ms, which is 42 s after aspirin is back, and rx2 is refused it. Should a coordinator ask the lots again, or repeat its verdict?

       at 0 crash aspirin for 60000
       at 0 order rx1 via web aspirin 2 insulin 9 codeine 4
       at 1000 order rx2 via app codeine 1

3. **A customer who doesn't retry can have stock reserved and never hear of it.** rx1 is committed, and keeps all the codeine. Should retries be on by default?

       at 0 order rx1 via web aspirin 2 codeine 4
       at 5 crash web for 100

4. **An order can be refused for stock that nobody wants.** rx1 is committed at 10 ms for 1 codeine, but the lot holds 4 until it has the verdict. So rx2 is refused for good, "with only 0 free", and 3 are left over. Should it wait?

       at 0 order rx1 via web aspirin 2 codeine 4 codeine 1
       at 15 order rx2 via app codeine 1

5. **`random` accepts more orders than most machines can hold.** A million took 13 s and 6 GB. At that rate the 25 million that it allows need 150 GB, which I didn't try. Should the limit be lower?
