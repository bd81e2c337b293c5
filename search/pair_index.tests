test "a pair is found in either order, inside the table or beyond it" {
  var index = PairIndex.new(2000), slots = [Slot(0); 3]
  (a, b) = (Node(each(0, 1023, 1500)), Node(each(7, 1024)))
  slot = index.slot(a, b)
  expect index.numbers[slot] == 0
  index.numbers[slot] = 5
  index.find_slots([a, b, b + 1], [0, 1, 0], [1, 0, 2], edit slots)
  expect slots.map(found => index.numbers[found]) == [5, 5, 0]
}
