// Works out how a log's attempts are related, which the checks and the report all build on.
import ./ancestry { Ancestry, Link }
import ./attempts { Attempt }
import ./clients { Client }
import ./input { BadInput }
import ./operations { Grouping, Operation }
import ./policies { Policy }

pub data Structure {
  // These four have an item for each attempt in the log.
  links: List<Link>,
  ancestries: List<Ancestry>,
  leaders: List<Size>,
  is_retry: List<Bool>,
  grouped: List<Operation>,
  by_client: List<Client>,
}

pub fn Structure.new(log: [Attempt], declared: [Policy]) -> Structure fails BadInput {
  claim succeeds
    == (input.has_distinct_ids(log)
      and input.has_one_policy_each(log, declared)
      and every attempt in log { attempt.start <= attempt.end })
  claim if succeeds { result.describes(log, declared) }

  input.check_times(log)
  layers = input.find_layers(log, declared)
  links = input.link_parents(log)
  ancestries = ancestry.trace_all(links)
  proof ancestry.links_give_tops(log, links, ancestries)
  Grouping { operations: grouped, leaders } = operations.group(log, layers, links, ancestries)
  by_client = clients.group(log, layers)
  is_retry = operations.mark_retries(log, grouped)
  Structure { links, ancestries, leaders, is_retry, grouped, by_client }
}

pub spec fn Structure.describes(self, log: [Attempt], declared: [Policy]) -> Bool {
  ancestry.is_traced(log, @links, @ancestries)
    and operations.are_leaders(log, @leaders)
    and operations.marks_retries(log, @is_retry)
    and operations.is_grouped(log, @grouped)
    and operations.has_callers(log, @grouped)
    and operations.has_policies(log, declared, @grouped)
    and clients.is_split(log, @by_client)
    and clients.has_policies(log, declared, @by_client)
}
