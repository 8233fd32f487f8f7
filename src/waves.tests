fn starts_ms(times: [Int]) -> List<Int> {
  starts(times.map(ms => Moment.from_ms(ms)), 10ms).map(start => Int(start.ms()))
}

test starts_ms {
  []                 => []
  [0, 10, 21]        => [0, 0, 21]
  [0, 9, 10, 11, 12] => [0, 9, 9, 9, 9]
}

test "waves fit the window, and no two neighbors would fit it together" (drawn: List<u8>) {
  times = drawn.map(ms => Int(ms)).sorted()
  found = starts_ms(times)
  for at, time in times {
    expect found[at] <= time <= found[at] + 10 and times.has(found[at])
    if at >= 1 and found[at] != found[at - 1] {
      last = found.find_last_where(start => start == found[at]) else panic("it has that start")
      expect time > times[at - 1] and times[last] - found[at - 1] > 10
    }
  }
}
