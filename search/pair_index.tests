test "a pair is found in either order, inside the table or beyond it" {
  var index = PairIndex.new(2000)
  (a, b) = (Node(each(0, 1023, 1500)), Node(each(7, 1024)))
  expect index.number(a, b, next: 0) == 0
  expect index.number(a, b, next: 1) == 0 and index.number(b, a, next: 1) == 0
  expect index.number(a, b + 1, next: 1) == 1
}
