# Reviews

## 2027-01-07, at d0072cf
**No bug found.**

### What was tried
All of it went through a caller that isn't committed.

- 3,000 random logs, full of ties, hedges, hints, budgets and orphans, against a new model. The violations' kinds and order, the verdicts, the layers' counts and the worst cases all agreed. A call that was built to reach its worst case, with no budget, was never flagged.
- About 100 odd logs and policies: huge and fractional numbers, time zones, a leap second, escapes, repeated and deeply nested fields, a byte-order mark, a line cut short and a log given twice. Each was read rightly or refused.
- Herds of 5 to 1,000, alone and among other traffic, were found. Crowds of up to 100,000 that failed together, with full jitter, weren't reported.
- Four logs of a million attempts took 0.7 to 3.2 seconds to audit. README.md's example prints what it says.

### For the owner to decide
Each of these follows a rule in README.md or NOTES.md, so none is a bug, but each was seen and could hurt a user. Times are in milliseconds. Unless a case says otherwise, a policy allows 3 attempts, with a first wait of exactly 100 and a growth of 2, and attempts are one client's, at one call, safe and transient.

**Harm with no violation**
1. A double charge through work that's passed on. Unsafe c1 is logged as transient, though its child, with the same layer and name, succeeded. A fallback's c2 and its child then succeed too.
2. A double charge after a client's name changes, as on a restart. Ann's unsafe original request ends as unknown, and "ann2" repeats it. They're two requests. Two charges whose parents are different missing ids are missed too, but are listed as orphans.
3. A hint under another name. a runs from 0 to 10 with `"Retry-After": 30`, and b starts at 110. The field is skipped without a word, as is `retry_after_s`.
4. A retry after a permanent error, on a coarse clock. With full jitter, a is permanent and b succeeds, both at 0 and taking no time, and b is listed first.
5. Hedging after the answer came. With a `hedge_after` of 50, a succeeds at 60, b runs from 50 to 5,000, and c starts at 4,000.

**A reasonable client is accused**

6. Hedging meets hints. With a `hedge_after` of 50, a runs from 0 to 200, and b hedges it at 50. Below a, api-1 gets a hint of 1,000 at 20. Below b, api-2 does the same work at 55, and is flagged as 965 too soon. It couldn't have heard the hint, since a hadn't answered yet.
7. A client that backs off once all its attempts have failed. With a `hedge_after` of 50, a runs from 0 to 500, b from 50 to 90, and c starts at 700. c "waited 610ms, and the most is 200ms".
8. A `hedge_after` of 0 can swap an attempt and its hedge. a runs from 0 to 80, and its hedge b from 0 to 0. Then a "waited 0s, and the least is 100ms". If b instead ends at 30, and c starts 200 after that, c "waited 150ms, and the least is 200ms".
9. Work below a hedge's canceled loser is flagged for ending 10 after it, unless the tolerance covers that.
10. A client that holds a retry until its budget allows it. With 1 retry in a window of 1,000, attempts at 0, 100 and 1,100 give "waited 1s, and the most is 200ms".
11. `"parent": ""`, which some tracers write for no parent, is a missing id. So Ann's and Bob's unsafe requests of one name are orphans in one call, and Bob is flagged for repeating Ann's.
12. Unsafe work that goes from app through a gateway and back to app, under one name, is flagged as a repeat of its grandparent.

**Groups in step**

13. Steady traffic makes many small groups by chance. 100,000 clients that start 3 apart, with full jitter, gave 309 groups of 3 to 5.
14. Herds are missed. 1,000 clients that all try at 0, 5 and 15 give no group, since both retries fit one window. A herd of 100 among 5,000 with full jitter was found in 4 runs of 10.

## 2027-01-07, a second review, at bbc79ac
**One small bug found.**

### The bug
**A fair wait is called too long if a policy's JSON has a fraction of a microsecond.** The policy is accepted without a word.

```text
[{"layer": "app", "max_attempts": 3, "first_wait_ms": 7.8125, "jitter": "full"}]
```

- **Input:** that policy, default options, and one call of Ann's whose attempts a, b and c are safe, transient and take no time. They start at 0, 5 and 20.625 ms.
- **The right answer:** no violation. The second retry's range is 0 to 15.625 ms, and c waited 15.625 ms. SPEC.md accepts any wait inside the range, and NOTES.md says that every limit includes its edge, and that a range's ends are rounded outward.
- **What it did:** "c (ann in app) waited 15.625ms, and the most is 15.624ms", and Ann isn't polite. `wait_range` gives 7.812 ms as the first retry's longest wait, which is inside the declared range.

A number that a script worked out does it too. Python writes `2.01 * 1000` as `2009.9999999999998`. With that first wait and exact jitter, the range should round out to 2,010 ms, but a retry then gets "waited 2.01s, and the most is 2.009999s".

The error starts below a microsecond, so a tolerance usually hides it, but it grows with the waits. With a first wait of 7.8125, exact jitter and 16 attempts, the demo's tolerance of 5 ms isn't enough: "waited 128s, and the most is 127.991808s". First waits in whole microseconds were right in 20,000 policies.

### What else was tried
All of it went through the demo, or an uncommitted project that got the package by `stet add`.

- 1,500 random logs were shuffled, moved across 1970, joined to an unrelated log and given more tolerance. Nothing changed that shouldn't. Only `worst_chain` depended on the order, between chains with the same worst case. In their 1,675 groups, each client had a separate retry for every wave.
- Groups in step among busy clients, in a lower layer, and with the smallest and largest options.
- Eight crowds of a million attempts, with 3 to 100 attempts a call, took under a second each to audit. So did a chain of 3,000 layers, and reading a line with a million fields.
- Each JSON form of jitter, times in nanoseconds, and the wording of waits from a microsecond to 400 days.
- The demo, with control characters in names, a pipe, a folder, swapped arguments, bad UTF-8 and lines that were run together.

### For the owner to decide
These go on from the first review's list, with its defaults. Each was seen and follows a written rule.

**Harm with no violation**

15. A parent under another name. With `parent_id` in place of `parent`, every attempt is an original request, and there are no orphans to warn of it. A storm of 27 is then reported as a factor of 3 and a worst case of 3, and a double charge by two servers gets no violation.
16. A server's name that's written two ways. a gets a hint of 30,000 from "db.example", and its retry goes to "DB.example", or to `""`, 100 later. That counts as failing over. With no server on the retry, the hint would bind it.
17. One tolerance covers both skewed clocks and waits. With 200 to allow for skew, three attempts with no wait at all are polite.

**A reasonable client is accused**

18. A busy client and a hint that's just arriving. a ends at 10 with a hint of 30,000, and the client's other work b is sent to that server at 10. b "came 30s sooner than the reply to a asked", even with a tolerance of 5. On a clock of milliseconds, b may really have left first.
19. A client that waits just as long as the server asks. With a first wait of 4,000 and a hint of 1,000, it "waited 1s, and the least is 4s".
20. A log that begins in the middle of a call, as after rotation. If the attempt at 0 is cut off, those at 100 and 300 give "waited 200ms, and the most is 100ms". README.md only warns of a cut log for budgets.
21. One write to three replicas. Under one parent and name, at the same time, two of them "began 9ms before the previous attempt ended", though each names a different server and all succeed.

**Groups in step, and refusals**

22. Chance adds up to a group with many waves, which README.md says to look at first. Three clients that each start 100 calls a second, with full jitter, were one group of 238 waves after ten minutes. A real herd of those three, with 50 calls each, has 2 waves.
23. One step of a clock loses the whole report. An attempt that ends 1 before it starts gets the log refused, even with a tolerance of 5.
