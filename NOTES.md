# Notes

## Open questions about the spec
- Should passed-on attempts match if they were passed on different numbers of times? They don't, since their parents aren't the same work. So if two proxies in a row log a failure above a charge that succeeded, and a fallback passes the charge on just once, the double charge isn't flagged.

## Rules that must always hold
1. If my policy is accepted, a wait inside the random range that I wrote is never called too short or too long.
2. Retrying after a permanent error is always flagged, whatever the policy or the tolerance.
3. Repeating unsafe work that may have been done is always flagged, by any route within a request, whatever the policy or the tolerance. So if two passed-on attempts may both have done the same unsafe work, at least one is flagged.
4. Each attempt belongs to exactly one original request, or is listed as an orphan.
5. A client that keeps to its policy and budget, its servers' hints and its caller's patience, and gives different work different names, is never accused.
6. If nobody breaks a policy, no operation is tried more often than the worst case says.
7. Clients are only said to retry in step if they really did retry together, more than once.
8. An attempt sent to a server that had asked that client to stay away is always flagged, allowing for the tolerance, and so is every retry over budget. A hint from other work gets an attempt flagged exactly when it went to that client from that server, had been known for at least the tolerance, and had more than the tolerance to run.
9. Each attempt counts in exactly one verdict, and a client is called polite exactly when it has no violation.
10. A hedge that's on time is never flagged for its wait or its delay.
11. Adding `hedge_after` to a policy never gets an attempt flagged that had no violation without it.

## Other rules
- A wait runs from the end of the call's previous attempt. So without `hedge_after`, overlapping attempts count as a wait that's too short.
- Being on time only excuses a hedge's wait. Hedging unsafe work is still an unsafe repeat, and hints, deadlines and permanent errors still bind it.
- An attempt that's canceled because another answered first has given up, so the work below it has to stop too.
- A hedge counts as a retry in finding groups in step.
- Attempts are ordered by start, then by end, and then by their place in the log, even if their parents' times suggest another order. So a log that swaps two attempts with the same start and end can hide a retry, or accuse a polite client. An outcome is known from the instant that its attempt ends.
- Every limit includes its edge. A call may end exactly at its deadline, and work exactly when its caller gives up.
- Jitter is applied after `max_wait`, so `spread` and `added` may go past it. A range's ends are rounded outward to microseconds.
- A `decorrelated` wait is held to the widest range for its retry, and not to the wait before it.
- A hint outranks the random range. A wait that's inside the range but shorter than a hint is accepted as a wait, and flagged as an ignored hint.
- A hint never shortens the shortest wait, and never extends a deadline.
- A hint at an operation binds whichever client tries that operation next. A hint from other work only binds the client that got it.
- Names are compared exactly. In an attempt that `parse_log` didn't read, an empty id, parent or server is a name like any other.
- A budget never lengthens a wait. So a client that holds a retry until it can afford it may be flagged for waiting too long.
- If a call changes hands, each retry counts in the budget and the verdict of the client that made it, even if that client didn't make the first attempt.
- A caller's retry that redoes lower work is a repeat. So the rules on permanent errors, unsafe operations and hints look across a caller's retries. Limits, waits and deadlines start again for each of them.
- Work is unsafe if any of its attempts says so, by any route. Repeating it after a success is flagged, while repeating safe work is just another retry.
- Only an attempt whose direct parent has its layer and name counts as passing work on.
- What a passed-on attempt says, of its outcome or of being unsafe, doesn't count for its parent. Rule 3 has that exception.
- For unsafe repeats, orphans are one request if their parents lead to the same missing id, or to the same circle. An attempt that's its own parent counts as passing its work on.
- A caller has given up when its attempt ends in anything but success. Work that outlives a success is a background job, and is only flagged if it outlives a caller further up that gave up.
- Work is held to the first of its ancestors to give up, however far above it that is.
- An attempt that's in a circle of parents isn't held to any caller, since one of the circle's links is false. Work below a circle is held to its ancestors as far as the first one in it.
- A repeated id is refused even if the two attempts are identical.
- The worst case is for one operation, with no tolerance. A layer's deadline lowers it if the attempts don't all fit, each after its shortest wait or as a hedge. A hedge has to start before the deadline, since the previous attempt is still running. A caller's deadline doesn't lower it for the layers below, so it may be higher than any real run.
- A group in step is within one layer, and first attempts don't count toward it. Those who stay together without their share of a crowd are followed further, and then held to a share of their own number. Just after that split, a group has to be twice the usual size, or stay together for one more wave.
- A group's waves are linked by retries of the same calls, so clients that retry each call only once are never in step.
- Each retry is in just one wave, and the closest retries are joined first. So an unrelated retry just outside a herd can split its wave, and hide a small herd.
- If a call changes hands, each client's own retries of it are followed separately in finding groups.
- A herd that's spread over more than the window, or that loses members between waves, is reported as several groups, which may overlap. If its members drift apart by more than the window, as when replies take varying times, it may not be reported at all.
- A fraction of a microsecond in a log's hint is dropped.
- Only `parse_log` and `parse_policies` apply the rules on misnamed fields, empty names and whole microseconds. Calling `json.decode` on these types doesn't.
- An attempt's JSON may have unknown fields, and a policy's may not. A policy with no `max_attempts` has no limit.
- Only at the top level of a line does a `retry_after`, or a parent under another name, get it refused, whatever its type. If the name is repeated, one value that would be lost is enough.
