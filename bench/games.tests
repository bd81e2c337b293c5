import random

test "a game is about as long as was asked, and only its last move makes a chain" {
  var rng = random.new(1), position = Position.new(Board.hex(6, 6))
  moves = of_about(edit rng, position.board, 20)
  expect 18 <= moves.size <= 22
  for turn, move in moves {
    position.place(Player.all[turn % 2], move)
    expect position.has_joined(Player.all[turn % 2]) == (turn == moves.size - 1)
  }
}
