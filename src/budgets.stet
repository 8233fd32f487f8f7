// Checks that each client kept its retries within its layer's budget.
import ./attempts { Attempt }
import ./clients { Client }
import ./offenses { firsts_made, is_in_window, is_over_budget, retries_allowed, retries_used }
import ./operations { marks_retries }
import ./ordering { in_order, is_in_order }
import ./policies { Budget, Policy }
import ./terms { policy_of, precedes, retry_of, same_client }
import ./violations { Finding, is_found }

part proofs/budgets

pub fn overspent(
  log: [Attempt],
  declared: [Policy],
  by_client: [Client],
  is_retry: [Bool],
) -> List<Finding> {
  proved require clients.is_split(log, by_client), clients.has_policies(log, declared, by_client)
  proved require marks_retries(log, is_retry)
  claim every at in 0..log.size { is_checked(log, budget_of(log, declared, at), result, at) }
  claim every found in result { is_right(log, budget_of(log, declared, found.at), found) }

  var findings = List<Finding>()
  for index, client in by_client {
    invariant every found in findings { is_right(log, budget_of(log, declared, found.at), found) }
    invariant every i in 0..index {
      every at in by_client[i].attempts {
        is_checked(log, budget_of(log, declared, at), findings, at)
      }
    }

    budget = declared[client.layer].budget else continue
    findings.append(check_client(log, is_retry, client.attempts, budget))
  }

  findings
}

fn check_client(log: [Attempt], is_retry: [Bool], own: [Size], budget: Budget) -> List<Finding> {
  proved require clients.is_whole_client(log, own), marks_retries(log, is_retry)
  claim every at in own { is_checked(log, budget, result, at) }
  claim every found in result { own.has(found.at) and is_right(log, budget, found) }

  firsts = in_order(log, own.filter(at => not is_retry[at]))
  retries = in_order(log, own.filter(at => is_retry[at]))
  prove every at in own {
    are_own(log, at, firsts, false) and are_own(log, at, retries, true)
  }

  var findings = List<Finding>()
  for k, at in retries {
    invariant every j in 0..k { is_checked(log, budget, findings, retries[j]) }
    invariant every found in findings { own.has(found.at) and is_right(log, budget, found) }

    now = log[at].start
    used = k + 1 - count_older(log, retries, now, budget.window)
    started = count_older(log, firsts, now, 0s)
    expired = count_older(log, firsts, now, budget.window)
    proof retries_are_counted(log, budget.window, retries, k, k + 1 - used)
    proof firsts_are_counted(log, budget.window, firsts, at, expired, started)
    earned = (started - expired) * budget.percent / 100

    // This subtracts, since `min_retries` may be as large as an Int can be.
    if used - earned > budget.min_retries {
      findings.push(Finding { at, problem: :over_budget(used, budget.min_retries + earned) })
    }
  }

  findings
}

// Counts the attempts that started at least `age` before now.
fn count_older(log: [Attempt], order: [Size], now: Moment, age: Duration) -> Size {
  proved require is_in_order(log, order), every at in order { at < log.size }
  claim are_older(log, order, now, age, result)

  order.partition_point(at => now - log[at].start >= age)
}
