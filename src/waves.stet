// Cuts a series of times into waves, each no longer than a window.
import ./policies { Span }

// Returns the start of each time's wave. The times have to be sorted.
//
// The closest neighbors are joined first. Fixed slots, or windows that start at whatever came
// first, would cut a tight burst in two whenever it lay across an edge.
pub fn starts(times: [Moment], window: Span) -> List<Moment> {
  proved require times.sorted((a, b) => a < b)
  claim result.size == times.size
  claim every at, time in times { is_in_wave(time, result[at], window) }

  // A wave is a run of times. These are only kept up to date at its two ends.
  var first_of = List<Size>.filled_by(times.size, at => at)
  var last_of = List<Size>.filled_by(times.size, at => at)

  var gaps = List<Size>()  // Each is named by the position after it.
  for at in 1..times.size {
    invariant gaps.size == at - 1 and every k, gap in gaps { gap == k + 1 }

    gaps.push(at)
  }

  gaps.sort_by_int(at => (times[at] - times[at - 1]).micros())

  var is_joined = List.filled(times.size, false)
  for k, at in gaps {
    invariant is_joined.size == times.size
      and first_of.size == times.size
      and last_of.size == times.size
    invariant every j in k..gaps.size { not is_joined[gaps[j]] }
    invariant times.size == 0 or not is_joined[0]
    invariant every i in 0..times.size {
      if not is_joined[i] {
        is_run(is_joined, i, last_of[i]) and times[last_of[i]] - times[i] <= window
      }
    }

    invariant every i in 0..times.size {
      if i + 1 == times.size or not is_joined[i + 1] { is_run(is_joined, first_of[i], i) }
    }

    (first, last) = (first_of[at - 1], last_of[at])
    if times[last] - times[first] > window { continue }
    is_joined[at] = true
    first_of[last] = first
    last_of[first] = last
  }

  var found = List<Moment>()
  spec var head = 0
  for at, time in times {
    invariant found.size == at and every i in 0..at { is_in_wave(times[i], found[i], window) }
    invariant if at > 0 {
      0 <= head < at <= last_of[head] + 1 and not is_joined[head] and found[at - 1] == times[head]
    }

    spec head = if is_joined[at] { head } else { at }
    found.push(if is_joined[at] { found[at - 1] } else { time })
  }

  found
}

pub spec fn is_in_wave(time: Moment, wave: Moment, window: Span) -> Bool {
  wave <= time and time - wave <= window
}

// These positions are all joined to each other, and to neither neighbor.
spec fn is_run(is_joined: [Bool], first: Int, last: Int) -> Bool {
  0 <= first <= last < is_joined.size
    and not is_joined[first]
    and (last + 1 == is_joined.size or not is_joined[last + 1])
    and every at in first + 1..last + 1 { is_joined[at] }
}
