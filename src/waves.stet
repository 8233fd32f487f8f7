// Cuts a series of times into waves, each no longer than a window.
import ./policies { Span }

// Returns the start of each time's wave. The times have to be sorted.
//
// The closest neighbors are joined first. Fixed slots, or windows that start at whatever came
// first, would cut a tight burst in two whenever it lay across an edge.
pub fn starts(times: [Moment], window: Span) -> List<Moment> {
  // A wave is a run of times. These are only kept up to date at its two ends.
  var first_of = List<Size>.filled_by(times.size, at => at)
  var last_of = List<Size>.filled_by(times.size, at => at)

  var gaps = List<Size>()  // Each is named by the position after it.
  for at in 1..times.size { gaps.push(at) }
  gaps.sort_by_int(at => (times[at] - times[at - 1]).micros())

  var is_joined = List.filled(times.size, false)
  for at in gaps {
    (first, last) = (first_of[at - 1], last_of[at])
    if times[last] - times[first] > window { continue }
    is_joined[at] = true
    first_of[last] = first
    last_of[first] = last
  }

  var found = List<Moment>()
  for at, time in times {
    found.push(if is_joined[at] { found[at - 1] } else { time })
  }

  found
}
