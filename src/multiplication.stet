// Measures how retries multiplied at each layer, beside how far they could have.
import ./operations { Operation }
import ./policies { Policy }
import ./worst_cases { Bound, allows, permits }

// Orphans are left out, since nobody knows how many layers of retries were above them.
pub data LayerLoad {
  layer: Text,
  operations: Int,  // How many attempts there would have been if nobody had retried.
  calls: Int,       // How many there would have been if only the layers above had retried.
  attempts: Int,
  peak: Int,  // The most attempts at any one operation.
  worst_case: Bound,  // The most that the policies permit, by any chain of callers in the log.
  worst_chain: List<Text>,  // The layers in that chain, from the outermost to this one.
} where 1 <= operations <= calls <= attempts

// How much this layer's own retries multiplied its calls.
pub fn LayerLoad.own_factor(self) -> F64 { F64(@attempts) / F64(@calls) }

// How much this layer and those above it multiplied its operations.
pub fn LayerLoad.total_factor(self) -> F64 { F64(@attempts) / F64(@operations) }

// Returns the layers that an original request reached, in the order of their policies.
pub fn measure(grouped: [Operation], declared: [Policy]) -> List<LayerLoad> {
  proved require every operation in grouped { operation.layer < declared.size }
  proved require declared.all_distinct(policy => policy.layer)
  claim every operation in grouped {
    operation.is_orphan or any load in result { load.layer == declared[operation.layer].layer }
  }

  claim if are_permitted(grouped, declared) {
    every load in result { covers(load, grouped, declared) }
  }

  per_call = declared.map(worst_cases.of_call)
  var bounds = List<Bound>(), by_layer = List.filled(declared.size, List<Size>())
  for index, operation in grouped {
    invariant bounds.size == index and by_layer.size == declared.size
    invariant if are_permitted(grouped, declared) {
      every i in 0..index {
        grouped[i].is_orphan or allows(bounds[i], grouped[i].attempts.size)
      }
    }

    invariant every i in 0..index { grouped[i].is_orphan or by_layer[grouped[i].layer].has(i) }

    above = if operation.caller is some(caller) { bounds[caller] } else { Bound.at_most(1) }

    // The caller's bound limits the number of calls, and the policy limits the size of each.
    proof if are_permitted(grouped, declared) and not operation.is_orphan {
      prove is_permitted(grouped, declared, index)
      prove every call in operation.calls { allows(per_call[operation.layer], call.size) }
      product_allows(above, per_call[operation.layer], operation.calls, operation.attempts.size)
    }

    bounds.push(worst_cases.product(above, per_call[operation.layer]))
    if not operation.is_orphan { by_layer[operation.layer].push(index) }
  }

  var loads = List<LayerLoad>()
  for layer, indexes in by_layer {
    invariant every operation in grouped {
      operation.is_orphan
        or operation.layer >= layer
        or any load in loads { load.layer == declared[operation.layer].layer }
    }

    invariant if are_permitted(grouped, declared) {
      every load in loads { covers(load, grouped, declared) }
    }

    worst = indexes.max_by(index => bounds[index].rank()) else continue
    prove every index in indexes { bounds[index].rank() <= bounds[worst].rank() }
    loads.push(LayerLoad {
      layer: declared[layer].layer,
      operations: indexes.size,
      calls: indexes.sum(index => grouped[index].calls.size),
      attempts: indexes.sum(index => grouped[index].attempts.size),
      peak: indexes.map(index => grouped[index].attempts.size).max() else panic("it has a worst"),
      worst_case: bounds[worst],
      worst_chain: chain_to(grouped, worst).map(above => declared[above].layer),
    })
  }

  loads
}

fn chain_to(grouped: [Operation], last: Size) -> List<Size> {
  var layers: List<Size> = [grouped[last].layer], index = last
  while grouped[index].caller is some(caller) {
    decreases index

    if caller >= index { panic("a caller is earlier in the list") }
    layers.push(grouped[caller].layer)
    index = caller
  }

  layers.reverse()
  layers
}

// The load's worst case allows for each operation in its layer that isn't an orphan.
pub spec fn covers(load: LayerLoad, grouped: [Operation], declared: [Policy]) -> Bool {
  every operation in grouped {
    if not operation.is_orphan
        and declared.get(operation.layer) is some(policy)
        and policy.layer == load.layer {
      allows(load.worst_case, operation.attempts.size)
    }
  }
}

pub spec fn are_permitted(grouped: [Operation], declared: [Policy]) -> Bool {
  every index in 0..grouped.size { is_permitted(grouped, declared, index) }
}

// It has at most one call for each attempt of its caller's, and its policy permits each of those.
pub spec fn is_permitted(grouped: [Operation], declared: [Policy], index: Int) -> Bool {
  operation = grouped.get(index) else return false
  policy = declared.get(operation.layer) else return false
  operation.attempts.size <= operation.calls.sum(call => call.size)
    and (every call in operation.calls { call.size >= 1 and permits(policy, call.size) })
    and if operation.caller is some(caller) {
      caller < index
        and not grouped[caller].is_orphan
        and operation.calls.size <= grouped[caller].attempts.size
    } else {
      operation.is_orphan or operation.calls.size <= 1
    }
}

proof fn product_allows(above: Bound, below: Bound, calls: [List<Size>], attempts: Int) {
  require allows(above, calls.size),
    allows(below, 0),
    every call in calls { allows(below, call.size) }
  require attempts <= calls.sum(call => call.size)
  claim if above is :at_most(a) and below is :at_most(b) { attempts <= a * b }

  if below is :at_most(b) { prove calls.sum(call => call.size) <= calls.size * b }
}
