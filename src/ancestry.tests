test "chains end at a top, in any order, unless they loop" {
  links = [
    Link.parent(2),
    :no_parent,
    :parent(1),
    :missing_parent,
    :parent(3),
    :parent(6),
    :parent(6),
  ]
  expect trace_all(links)
    == [:ends(1, 2), :ends(1, 0), :ends(1, 1), :ends(3, 0), :ends(3, 1), :loops(1), :loops(0)]
}

test "a very long chain needs no stack" {
  set_time_limit(120s)
  size = 100_000
  links = List.filled_by(size, at => if at + 1 < size { Link.parent(at + 1) } else { :no_parent })
  expect trace_all(links)[0] == :ends(size - 1, size - 1)
}
