// The one order of attempts: by start, then by end, and then by place in the log.
import ./attempts { Attempt }
import ./terms { precedes }

pub fn in_order(log: [Attempt], take attempts: List<Size>) -> List<Size> {
  proved require attempts.all_distinct(at => at), every at in attempts { at < log.size }
  claim is_permutation(result, old attempts) and is_in_order(log, result)

  attempts.sort_by(at => (log[at].start, log[at].end, at))
  attempts
}

pub spec fn is_in_order(log: [Attempt], attempts: [Size]) -> Bool {
  every k in 0..attempts.size {
    every j in 0..k { precedes(log, attempts[j], attempts[k]) }
  }
}

// In a list that's in order, the attempts that precede one are those before it.
pub proof fn earlier_is_before(log: [Attempt], order: [Size], k: Int, earlier: Int) {
  require is_in_order(log, order), 0 <= k < order.size
  claim (any j in 0..k { order[j] == earlier })
    == ((any at in order { at == earlier }) and precedes(log, earlier, order[k]))
}
