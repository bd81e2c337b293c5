import ../test/samples { no_shores }

test "a Hex cell has six neighbors, and a corner lies on two shores" {
  board = Board.hex(3, 4)
  (top, bottom) = board.shores(:black)
  (left, right) = board.shores(:white)
  expect board.neighbors(5) == [1, 2, 4, 6, 8, 9]
  expect board.neighbors(0) == [1, 4, top, left]
  expect board.neighbors(bottom) == [8, 9, 10, 11]
  expect board.neighbors(right) == [3, 7, 11]
}

test "a repeated border counts once, and a cell doesn't touch itself" {
  board = Board.new(2, [(0, 1), (1, 0), (1, 1)], no_shores, no_shores)
  expect board.neighbors(0) == [1] and board.neighbors(1) == [0]
}

test "a border or a shore off the map is refused" {
  expect Board.new(2, [(0, 2)], no_shores, no_shores) fails NoSuchCell { cell: 2 }
  expect Board.new(2, [], no_shores, Shores { first: [0], second: [-1] }) fails NoSuchCell {
    cell: -1,
  }
}
