test "a pair is found in either order, inside the table or beyond it" {
  var index = PairIndex.new(2000)
  (a, b) = (Node(each(0, 1023, 1500)), Node(each(7, 1024)))
  expect index.get(a, b) is none
  index.put(a, b, 0)
  expect index.get(a, b) == 0 and index.get(b, a) == 0 and index.get(a, b + 1) is none
}
