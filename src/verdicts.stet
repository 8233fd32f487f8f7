// Sums up each client's work, and says whether it was polite.
import ./attempts { Attempt }
import ./clients { Client }
import ./operations { marks_retries, size_is_count }
import ./terms { retry_of }
import ./violations { Finding }

pub data Verdict {
  layer: Text,
  client: Text,
  attempts: Size,
  retries: Size,  // The attempts that weren't the first of their calls.
  flagged: Size,  // The attempts that have at least one violation.
}

// Being in a group in step doesn't count against a client.
pub fn Verdict.is_polite(self) -> Bool { @flagged == 0 }

// Those with the most flagged attempts are first, and ties keep their order.
pub fn judge(
  log: [Attempt],
  by_client: [Client],
  is_retry: [Bool],
  findings: [Finding],
) -> List<Verdict> {
  proved require clients.is_split(log, by_client), marks_retries(log, is_retry)
  claim has_one_each(log, result)
  claim every verdict in result {
    is_right(log, verdict, at => any finding in findings { finding.at == at })
  }

  var is_flagged = List.filled(log.size, false)
  for finding in findings { is_flagged[finding.at] = true }

  prove every at in 0..log.size {
    is_flagged[at] == any finding in findings { finding.at == at }
  }

  var verdicts = by_client.map(client => verdict_on(log, client.attempts, is_retry, is_flagged))
  prove has_one_each(log, verdicts)
  prove every verdict in verdicts {
    is_right(log, verdict, at => any finding in findings { finding.at == at })
  }

  verdicts.sort_by_int(verdict => -verdict.flagged)
  verdicts
}

fn verdict_on(log: [Attempt], own: [Size], is_retry: [Bool], is_flagged: [Bool]) -> Verdict {
  proved require clients.is_whole_client(log, own),
    marks_retries(log, is_retry),
    is_flagged.size == log.size
  claim is_for(log, result, own[0]) and is_right(log, result, at => is_flagged.get(at) == true)

  verdict = Verdict {
    layer: log[own[0]].layer,
    client: log[own[0]].client,
    attempts: own.size,
    retries: own.count(at => is_retry[at]),
    flagged: own.count(at => is_flagged[at]),
  }

  proof size_is_count(log, own, at => is_for(log, verdict, at))
  proof size_is_count(
    log,
    own.filter(at => is_retry[at]),
    at => is_for(log, verdict, at) and retry_of(log, at) > 0,
  )
  proof size_is_count(
    log,
    own.filter(at => is_flagged[at]),
    at => is_for(log, verdict, at) and is_flagged.get(at) == true,
  )
  verdict
}

// The verdict is on the client that made this attempt.
pub spec fn is_for(log: [Attempt], verdict: Verdict, at: Int) -> Bool {
  0 <= at < log.size and log[at].layer == verdict.layer and log[at].client == verdict.client
}

// Each attempt's client has a verdict, and no client has two.
pub spec fn has_one_each(log: [Attempt], verdicts: [Verdict]) -> Bool {
  verdicts.all_distinct(verdict => (verdict.layer, verdict.client)) and every at in 0..log.size {
    any verdict in verdicts { is_for(log, verdict, at) }
  }
}

// Its client is in the log, and each of its numbers is exact.
pub spec fn is_right(log: [Attempt], verdict: Verdict, is_flagged: fn(Int) -> Bool) -> Bool {
  everyone = range_list(0, log.size)
  verdict.attempts > 0
    and verdict.attempts == everyone.count(at => is_for(log, verdict, at))
    and verdict.retries == everyone.count(at => is_for(log, verdict, at) and retry_of(log, at) > 0)
    and verdict.flagged == everyone.count(at => is_for(log, verdict, at) and is_flagged(at))
}

pub proof fn flags_agree(
  log: [Attempt],
  verdict: Verdict,
  given: fn(Int) -> Bool,
  same: fn(Int) -> Bool,
) {
  require is_right(log, verdict, given), every at in 0..log.size { given(at) == same(at) }
  claim is_right(log, verdict, same)
}
