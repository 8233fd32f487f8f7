# Notes

## Open questions about the spec
- **Does a server's hint outrank the random range?** SPEC.md accepts any wait inside the range, and also checks requests to slow down. A wait that's inside the range but shorter than a hint is accepted as a wait, and flagged as an ignored hint.
- **Is it a repeat when a caller's retry makes a lower layer do the same thing again?** It's taken to be one, since the card is charged twice either way. So the rules on permanent errors, unsafe operations and hints look across a caller's retries. Limits, waits and deadlines start again for each of them.
- **What about repeating an unsafe operation that succeeded?** SPEC.md names only an unknown outcome. It's flagged too, since the harm is then certain.
- **When has a caller given up?** It's taken to be when its attempt ends in anything but success. Work that outlives a success is a background job, and isn't flagged.

## Rules that must always hold
1. A wait inside my policy's random range is never called too short or too long.
2. Retrying after a permanent error is always flagged, whatever the policy or the tolerance.
3. Repeating an unsafe operation whose outcome is unknown is always flagged, whatever the policy or the tolerance.
4. Each attempt belongs to exactly one original request, or is listed as an orphan.
5. A client that keeps to its policy, its server's hints and its caller's patience is never accused.
6. If nobody breaks a policy, no operation is tried more often than the worst case says.
7. Clients are only said to retry in step if they really did retry together, more than once.
