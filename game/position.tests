test "a stone can only go on a free cell" {
  var position = Position.new(Board.hex(2, 2))
  position.place(:black, 1)
  expect position.place(:white, 1) fails :taken(1)
  expect position.place(:white, 4) fails :off_the_map(4)
  expect position.place(:white, -1) fails :off_the_map(-1)
  expect position.owner(1) == :black and position.free_cells() == [0, 2, 3]
}

test "a chain joins its player's shores, and shuts the other out" {
  var position = Position.new(Board.hex(2, 2))
  position.place(:black, 1)
  expect not position.has_joined(:black) and position.stones_needed(:black) == 1
  expect position.stones_needed(:white) == 2
  position.place(:black, 2)
  expect position.has_joined(:black) and position.stones_needed(:white) is none
}

test "exactly one player has joined on every full 3 by 3 Hex board" {
  for coloring in 0..1 << 9 {
    var position = Position.new(Board.hex(3, 3))
    for cell in 0..9 { position.place(Player.all[(coloring >> cell) & 1], cell) }
    expect position.has_joined(:black) != position.has_joined(:white)
  }
}

test "a long way over the player's own stones needs fewer than a short one" {
  var position = Position.new(Board.hex(4, 4))
  expect position.stones_needed(:black) == 4
  for cell in [4, 8, 9, 10, 11] { position.place(:black, cell) }
  for cell in [12, 13, 14] { position.place(:white, cell) }
  expect position.stones_needed(:black) == 2 and position.stones_needed(:white) == 1
}
