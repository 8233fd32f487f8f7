// Checks that each client kept its retries within its layer's budget.
import ./attempts { Attempt }
import ./clients { Client }
import ./policies { Budget, Policy }
import ./violations { Finding }

pub fn overspent(
  log: [Attempt],
  declared: [Policy],
  by_client: [Client],
  is_retry: [Bool],
) -> List<Finding> {
  var findings = List<Finding>()
  for client in by_client {
    budget = declared[client.layer].budget else continue
    findings.append(check_client(log, is_retry, client.attempts, budget))
  }

  findings
}

fn check_client(log: [Attempt], is_retry: [Bool], own: [Size], budget: Budget) -> List<Finding> {
  firsts = clients.in_order(log, own.filter(at => not is_retry[at]))
  retries = clients.in_order(log, own.filter(at => is_retry[at]))
  var findings = List<Finding>()
  for k, at in retries {
    now = log[at].start
    used = k + 1 - count_older(log, retries, now, budget.window)
    recent = count_older(log, firsts, now, 0s) - count_older(log, firsts, now, budget.window)
    earned = recent * budget.percent / 100

    // This subtracts, since `min_retries` may be as large as an Int can be.
    if used - earned > budget.min_retries {
      findings.push(Finding { at, problem: :over_budget(used, budget.min_retries + earned) })
    }
  }

  findings
}

// Counts the attempts that started at least `age` before now.
fn count_older(log: [Attempt], order: [Size], now: Moment, age: Duration) -> Size {
  order.partition_point(at => now - log[at].start >= age)
}
