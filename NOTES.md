# Notes

## Rules that must always hold
1. If my policy is accepted, a wait inside the random range that I wrote is never called too short or too long.
2. Retrying after a permanent error is always flagged, whatever the policy or the tolerance.
3. Repeating unsafe work that may have been done is always flagged, by any route within a request, whatever the policy or the tolerance. So if two attempts in a request may both have done the same unsafe work, at least one is flagged. Work that's passed on has two limits. An attempt only matches those that were passed on as many times, and in or below a circle of parents, a passed-on attempt only matches those on its own route.
4. Each attempt belongs to exactly one original request, or is listed as an orphan.
5. A client that keeps to its policy and budget, its servers' hints and its caller's patience, and gives different work different names, is never accused.
6. If nobody breaks a policy, no operation is tried more often than the worst case says.
7. Clients are only said to retry in step if they really did retry together, more than once.
8. An attempt is always flagged if its server had sent its client a hint that had been known for at least the tolerance, and had more than the tolerance to run. Only then is it blamed for a hint from other work. Every retry over budget is flagged too.
9. Each attempt counts in exactly one verdict, and a client is called polite exactly when it has no violation.
10. A hedge that's on time is never flagged for its wait or its delay.
11. Adding `hedge_after` to a policy never gets an attempt flagged that had no violation without it.

## Other rules

### Times and waits
- Attempts are ordered by their own times and places in the log, even if their parents' times suggest another order. So a log that swaps two attempts with the same start and end can hide a retry, or accuse a polite client.
- An outcome is known from the instant that its attempt ends.
- Every limit includes its edge. A call may end exactly at its deadline, and work exactly when its caller gives up.
- Jitter is applied after `max_wait`, so `spread` and `added` may go past it.
- A `decorrelated` wait is held to the widest range for its retry, and not to the wait before it.
- A hint never shortens the shortest wait, and never extends a deadline. A wait that's inside the range but shorter than a hint is accepted as a wait, and flagged as an ignored hint.
- A budget never lengthens a wait. So a client that holds a retry until it can afford it may be flagged for waiting too long.

### Repeats and callers
- A caller's retry that redoes lower work is a repeat. So the rules on permanent errors, unsafe operations and hints look across a caller's retries. Limits, waits and deadlines start again for each of them.
- If work changes hands, a hint at its operation binds whichever client tries it next. Each retry counts for the client that made it, in budgets, verdicts and groups in step, even if that client didn't make the first attempt.
- Work is unsafe if any of its attempts says so, by any route. Repeating it after a success is flagged, while repeating safe work is just another retry.
- For unsafe repeats, orphans are one request if their parents lead to the same missing id, or to the same circle. An attempt that's its own parent counts as passing its work on.
- A caller has given up when its attempt ends in anything but success, even if it was canceled because another answered first. Work is held to the first of its ancestors to give up, however far above it that is. So work that outlives a success is a background job, and is only flagged if it outlives a caller further up that gave up.
- Work below a circle of parents is held to its ancestors as far as the first one in the circle.
- The worst case is for one operation, with no tolerance. A layer's deadline lowers it if the attempts don't all fit, and a hedge has to start before the deadline, since the previous attempt is still running. A caller's deadline doesn't lower it for the layers below, so it may be higher than any real run.

### Groups in step
- A group is within one layer, and its waves are linked by retries of the same calls. First attempts don't count, so clients that retry each call only once are never in step.
- Those who stay together without their share of a crowd are followed further, and then held to a share of their own number. Just after that split, a group has to be twice the usual size, or stay together for one more wave.
- Each retry is in just one wave, and the closest retries are joined first. So an unrelated retry just outside a herd can split its wave, and hide a small herd.
- A herd that's spread over more than the window, or that loses members between waves, is reported as several groups, which may overlap.

### Reading
- An attempt's JSON may have unknown fields, and a policy's may not.
- Only at the top level of a line does a `retry_after`, or a parent under another name, get it refused, whatever its type. If the name is repeated, one value that would be lost is enough.
- A fraction of a microsecond in a log's hint is dropped.
- Names are compared exactly. Only `parse_log` and `parse_policies` apply the rules on misnamed fields, empty names and whole microseconds. So in an attempt that's built in code or read by `json.decode`, an empty id, parent or server is a name like any other.
