// Runs every check on a log.
import ./abandoned
import ./attempts { Attempt }
import ./budgets
import ./hints
import ./pacing
import ./policies { Policy, Span }
import ./promises { are_complete, are_fair }
import ./repeats
import ./routes
import ./structure { Structure }
import ./violations { Finding }

pub fn find_problems(
  log: [Attempt],
  declared: [Policy],
  shape: Structure,
  tolerance: Span,
) -> List<Finding> {
  proved require shape.describes(log, declared)
  claim are_fair(log, declared, tolerance, result)
    and are_complete(log, declared, tolerance, result)

  Structure { links, ancestries, leaders, is_retry, grouped, by_client } = shape
  received = hints.find_all(log, grouped, by_client, tolerance)
  repeated = repeats.find(log, grouped, routes.group(log, links, ancestries, leaders))
  paced = pacing.check_calls(log, declared, grouped, received, tolerance)
  early = hints.ignored(log, received, tolerance)
  late = abandoned.outlived_callers(log, links, ancestries, tolerance)
  overspent = budgets.overspent(log, declared, by_client, is_retry)
  repeated + paced + early + late + overspent  // An attempt's violations keep this order.
}
