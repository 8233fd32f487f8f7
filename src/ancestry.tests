test "chains end at a top, in any order, unless they loop" {
  links = [
    Link.parent(2),
    :no_parent,
    :parent(1),
    :missing_parent,
    :parent(3),
    :parent(6),
    :parent(6),
  ]
  expect trace_all(links)
    == [:ends(1, 2), :ends(1, 0), :ends(1, 1), :ends(3, 0), :ends(3, 1), :loops(6, 1), :loops(6, 0)]
}

test "all that leads to one circle has the same name for it" {
  links = [Link.parent(2), :parent(2), :parent(1), :parent(1), :parent(4)]
  expect trace_all(links) == [:loops(2, 1), :loops(2, 0), :loops(2, 0), :loops(2, 1), :loops(4, 0)]
}

test "a very long chain needs no stack" {
  set_time_limit(120s)
  size = 100_000
  links = List.filled_by(size, at => if at + 1 < size { Link.parent(at + 1) } else { :no_parent })
  expect trace_all(links)[0] == :ends(size - 1, size - 1)
}
