test "a pair is found in either order, inside the table or beyond it" {
  var index = PairIndex.new(2000), slots = [Slot(0); 3]
  (a, b) = (Node(each(0, 1023, 1500)), Node(each(7, 1024)))
  slot = index.slot(a, b)
  expect index.numbers[slot] == 0
  index.numbers[slot] = 5
  index.find_slots([a, b, b + 1], [0, 1, 0], [1, 0, 2], edit slots)
  expect slots.map(found => index.numbers[found]) == [5, 5, 0]
}

test "the vector loop finds the same slots as single lookups" (ends: List<(u8, u8)>) {
  var index = PairIndex.new(256), slots = List.filled(ends.size, Slot(0))
  nodes = List.filled_by(256, node => Node(node))
  index.find_slots(nodes, ends.map(end => Spoke(end.0)), ends.map(end => Spoke(end.1)), edit slots)
  expect slots == ends.map(end => index.slot(end.0, end.1))
}
