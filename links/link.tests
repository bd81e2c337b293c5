fn step_over(start: Spot, key: Cell, end: Spot) -> Frozen<Link> {
  Frozen.of(threat(Frozen.of(touch(start, key)), Frozen.of(touch(key, end))))
}

fn bridge(start: Spot, one: Cell, other: Cell, end: Spot) -> Frozen<Link> {
  Frozen.of(parallel(step_over(start, one, end), step_over(start, other, end)))
}

test "two threats make a bridge, where each cell answers the other" {
  expect step_over(0, 1, 4).weak.list() == [1]
  link = bridge(0, 1, 3, 4)
  expect link.weak.is_empty() and link.carrier.list() == [1, 3]
  expect answer(link, 1).reply == 3 and answer(link, 3).reply == 1
  expect answer(link, 2).reply is none
}

test "an intrusion on one link of a series leaves the other as it was" {
  after = answer(Frozen.of(series(bridge(0, 1, 3, 4), bridge(4, 5, 7, 8))), 5)
  expect after.reply == 7
  expect after.link.carrier.list() == [1, 3]
  expect route(after.link, proof_only(Board.hex(3, 3))) == [0, 1, 4, 7, 8]
}

test "links that overlap, don't meet or aren't firm can't be joined in series" {
  first = bridge(0, 1, 3, 4)
  expect can_join_in_series(first, bridge(4, 5, 7, 8))
  expect not can_join_in_series(first, bridge(4, 3, 7, 6))
  expect not can_join_in_series(first, touch(5, 8))
  expect not can_join_in_series(first, step_over(4, 5, 8))
}

test "a view from the far end has the same replies, and the route backward" {
  link = Frozen.of(series(bridge(0, 1, 3, 4), bridge(4, 5, 7, 8)))
  back = view(link, 8, link.carrier)
  expect (back.start, back.end) == (8, 0) and back.carrier == link.carrier
  after = answer(back, 5)
  expect after.reply == 7
  expect route(after.link, proof_only(Board.hex(3, 3))) == [8, 7, 4, 1, 0]
  expect view(back, 0, link.carrier).rule == :view(link)
}

test "a view leaves out a filled cell, and never supplies it as a move" {
  link = view(bridge(0, 1, 3, 4), 0, BitSet.of([3, 5]))
  expect link.carrier.list() == [3]
  expect answer(link, 3).reply is none and shorten(link).reply is none
  expect route(answer(link, 3).link, proof_only(Board.hex(3, 3))) == [0, 1, 4]
}

test "a threat whose cells are filled can be joined in series, through a view" {
  expect can_join_in_series(view(step_over(0, 1, 4), 0, BitSet()), bridge(4, 1, 5, 2))
}
