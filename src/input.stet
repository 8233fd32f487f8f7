// Checks a log and its policies, and turns the names in the log into positions.
import ./ancestry { Link, is_link_of }
import ./attempts { Attempt }
import ./policies { Policy }

// Each of these would leave the audit guessing, and a wrong guess could hide a violation.
pub type BadInput =
  | duplicate_attempt(id: Text)
  | ends_before_start(id: Text)
  | duplicate_policy(layer: Text)
  | no_policy(layer: Text)

BadInput is Shown {
  fn text(self) -> Text {
    match self {
      :duplicate_attempt(id) => "two attempts have the id {id}"
      :ends_before_start(id) => "attempt {id} ends before it starts"
      :duplicate_policy(layer) => "layer {layer} has two policies"
      :no_policy(layer) => "layer {layer} has no policy"
    }
  }
}

pub fn check_times(log: [Attempt]) fails BadInput {
  claim fails == log.any(attempt => attempt.end < attempt.start)

  if log.first_where(attempt => attempt.end < attempt.start) is some(backward) {
    fail :ends_before_start(backward.id)
  }
}

// Finds each attempt's parent, wherever in the log that is.
pub fn link_parents(log: [Attempt]) -> List<Link> fails BadInput {
  claim succeeds == has_distinct_ids(log)
  claim if succeeds {
    result.size == log.size and every at, link in result { is_link_of(log, at, link) }
  }

  var positions = Map<Str, Size>()
  for at, attempt in log {
    invariant every id, position in positions { position < at and log[position].id == id }
    invariant every i in 0..at { positions.get(log[i].id) == i }

    if positions.has(attempt.id) { fail :duplicate_attempt(attempt.id) }
    positions[attempt.id] = at
  }

  log.map(attempt => {
    parent = attempt.parent else return Link.no_parent
    :parent(positions.get(parent) else return :missing_parent)
  })
}

// Returns the position of each attempt's policy.
pub fn find_layers(log: [Attempt], policies: [Policy]) -> List<Size> fails BadInput {
  claim succeeds == has_one_policy_each(log, policies)
  claim if succeeds {
    result.size == log.size and every at, layer in result {
      layer < policies.size and policies[layer].layer == log[at].layer
    }
  }

  claim if succeeds { numbers_layers(log, result) }

  var positions = Map<Str, Size>()
  for at, policy in policies {
    invariant every layer, position in positions {
      position < at and policies[position].layer == layer
    }

    invariant every i in 0..at { positions.get(policies[i].layer) == i }

    if positions.has(policy.layer) { fail :duplicate_policy(policy.layer) }
    positions[policy.layer] = at
  }

  log.map(attempt => positions.get(attempt.layer) else fail BadInput.no_policy(attempt.layer))
}

pub spec fn has_distinct_ids(log: [Attempt]) -> Bool {
  every i in 0..log.size {
    every j in 0..i { log[i].id != log[j].id }
  }
}

pub spec fn has_one_policy_each(log: [Attempt], policies: [Policy]) -> Bool {
  (every i in 0..policies.size {
    every j in 0..i { policies[i].layer != policies[j].layer }
  })
    and every attempt in log {
      any policy in policies { policy.layer == attempt.layer }
    }
}

// Two attempts have the same number exactly when they're in the same layer.
pub spec fn numbers_layers(log: [Attempt], layers: [Size]) -> Bool {
  layers.size == log.size and every a in 0..log.size {
    every b in 0..log.size { (layers[a] == layers[b]) == (log[a].layer == log[b].layer) }
  }
}
