# Reviews

## 2027-01-07, at d0072cf
**No bug found.**

### What was tried
All of it went through a caller that isn't committed.

- 3,000 random logs, full of ties, hedges, hints, budgets and orphans, against a new model. The violations' kinds and order, the verdicts, the layers' counts and the worst cases all agreed. A call that was built to reach its worst case, with no budget, was never flagged.
- About 100 odd logs and policies: huge and fractional numbers, time zones, a leap second, escapes, repeated and deeply nested fields, a byte-order mark, a line cut short and a log given twice. Each was read rightly or refused.
- Herds of 5 to 1,000, alone and among other traffic, were found. Crowds of up to 100,000 that failed together, with full jitter, weren't reported.
- Four logs of a million attempts took 0.7 to 3.2 seconds to audit. README.md's example prints what it says.

### For the owner to decide
Each of these follows a rule in README.md or NOTES.md, so none is a bug, but each was seen and could hurt a user. Times are in milliseconds. Unless a case says otherwise, a policy allows 3 attempts, with a first wait of exactly 100 and a growth of 2, and attempts are one client's, at one call, safe and transient.

**Harm with no violation**
1. A double charge through work that's passed on. Unsafe c1 is logged as transient, though its child, with the same layer and name, succeeded. A fallback's c2 and its child then succeed too.
2. A double charge after a client's name changes, as on a restart. Ann's unsafe original request ends as unknown, and "ann2" repeats it. They're two requests. Two charges whose parents are different missing ids are missed too, but are listed as orphans.
3. A hint under another name. a runs from 0 to 10 with `"Retry-After": 30`, and b starts at 110. The field is skipped without a word, as is `retry_after_s`.
4. A retry after a permanent error, on a coarse clock. With full jitter, a is permanent and b succeeds, both at 0 and taking no time, and b is listed first.
5. Hedging after the answer came. With a `hedge_after` of 50, a succeeds at 60, b runs from 50 to 5,000, and c starts at 4,000.

**A reasonable client is accused**

6. Hedging meets hints. With a `hedge_after` of 50, a runs from 0 to 200, and b hedges it at 50. Below a, api-1 gets a hint of 1,000 at 20. Below b, api-2 does the same work at 55, and is flagged as 965 too soon. It couldn't have heard the hint, since a hadn't answered yet.
7. A client that backs off once all its attempts have failed. With a `hedge_after` of 50, a runs from 0 to 500, b from 50 to 90, and c starts at 700. c "waited 610ms, and the most is 200ms".
8. A `hedge_after` of 0 can swap an attempt and its hedge. a runs from 0 to 80, and its hedge b from 0 to 0. Then a "waited 0s, and the least is 100ms". If b instead ends at 30, and c starts 200 after that, c "waited 150ms, and the least is 200ms".
9. Work below a hedge's canceled loser is flagged for ending 10 after it, unless the tolerance covers that.
10. A client that holds a retry until its budget allows it. With 1 retry in a window of 1,000, attempts at 0, 100 and 1,100 give "waited 1s, and the most is 200ms".
11. `"parent": ""`, which some tracers write for no parent, is a missing id. So Ann's and Bob's unsafe requests of one name are orphans in one call, and Bob is flagged for repeating Ann's.
12. Unsafe work that goes from app through a gateway and back to app, under one name, is flagged as a repeat of its grandparent.

**Groups in step**

13. Steady traffic makes many small groups by chance. 100,000 clients that start 3 apart, with full jitter, gave 309 groups of 3 to 5.
14. Herds are missed. 1,000 clients that all try at 0, 5 and 15 give no group, since both retries fit one window. A herd of 100 among 5,000 with full jitter was found in 4 runs of 10.
