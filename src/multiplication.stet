// Measures how retries multiplied at each layer, beside how far they could have.
import ./operations { Operation }
import ./policies { Policy }
import ./worst_cases { Bound }

// Orphans are left out, since nobody knows how many layers of retries were above them.
pub data LayerLoad {
  layer: Text,
  operations: Int,  // How many attempts there would have been if nobody had retried.
  calls: Int,       // How many there would have been if only the layers above had retried.
  attempts: Int,
  peak: Int,  // The most attempts at any one operation.
  worst_case: Bound,  // The most that the policies permit, by any chain of callers in the log.
  worst_chain: List<Text>,  // The layers in that chain, from the outermost to this one.
} where 1 <= operations <= calls <= attempts

// How much this layer's own retries multiplied its calls.
pub fn LayerLoad.own_factor(self) -> F64 { F64(@attempts) / F64(@calls) }

// How much this layer and those above it multiplied its operations.
pub fn LayerLoad.total_factor(self) -> F64 { F64(@attempts) / F64(@operations) }

// Returns the layers that an original request reached, in the order of their policies.
pub fn measure(grouped: [Operation], declared: [Policy]) -> List<LayerLoad> {
  per_call = declared.map(worst_cases.of_call)
  var bounds = List<Bound>(), by_layer = List.filled(declared.size, List<Size>())
  for index, operation in grouped {
    above = if operation.caller is some(caller) { bounds[caller] } else { Bound.at_most(1) }
    bounds.push(worst_cases.product(above, per_call[operation.layer]))
    if not operation.is_orphan { by_layer[operation.layer].push(index) }
  }

  var loads = List<LayerLoad>()
  for layer, indexes in by_layer {
    worst = indexes.max_by(index => bounds[index].rank()) else continue
    loads.push(LayerLoad {
      layer: declared[layer].layer,
      operations: indexes.size,
      calls: indexes.sum(index => grouped[index].calls.size),
      attempts: indexes.sum(index => grouped[index].attempts.size),
      peak: indexes.map(index => grouped[index].attempts.size).max() else panic("it has a worst"),
      worst_case: bounds[worst],
      worst_chain: chain_to(grouped, worst).map(above => declared[above].layer),
    })
  }

  loads
}

fn chain_to(grouped: [Operation], last: Size) -> List<Size> {
  var layers: List<Size> = [grouped[last].layer], index = last
  while grouped[index].caller is some(caller) {
    decreases index

    if caller >= index { panic("a caller is earlier in the list") }
    layers.push(grouped[caller].layer)
    index = caller
  }

  layers.reverse()
  layers
}
