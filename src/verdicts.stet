// Sums up each client's work, and says whether it was polite.
import ./attempts { Attempt }
import ./clients { Client }
import ./violations { Finding }

pub data Verdict {
  layer: Text,
  client: Text,
  attempts: Size,
  retries: Size,  // The attempts that weren't the first of their calls.
  flagged: Size,  // The attempts that have at least one violation.
}

// Being in a group in step doesn't count against a client.
pub fn Verdict.is_polite(self) -> Bool { @flagged == 0 }

// Those with the most flagged attempts are first, and ties keep their order.
pub fn judge(
  log: [Attempt],
  by_client: [Client],
  is_retry: [Bool],
  findings: [Finding],
) -> List<Verdict> {
  var is_flagged = List.filled(log.size, false)
  for finding in findings { is_flagged[finding.at] = true }

  var verdicts = by_client.map(client => {
    first = log[client.attempts[0]]
    Verdict {
      layer: first.layer,
      client: first.client,
      attempts: client.attempts.size,
      retries: client.attempts.count(at => is_retry[at]),
      flagged: client.attempts.count(at => is_flagged[at]),
    }
  })

  verdicts.sort_by_int(verdict => -verdict.flagged)
  verdicts
}
