import random
import ../game/board { Board }
import ../test/samples

test "the center of an empty Hex board comes before its sharp corners" {
  ranked = rank_moves(Position.new(Board.hex(5, 5)))
  expect ranked.first_items(5).has(12) and ranked.last_items(2).sorted() == [0, 24]
}

test "a cell that both players have to cross comes first" {
  expect rank_moves(samples.with_stones(Board.hex(3, 3), [1, 7], [3, 5]))[0] == 4
}

test "each empty cell is ranked once" (seed: u64) {
  var rng = random.new(seed)
  position = samples.small_position(edit rng, 9)
  expect rank_moves(position).sorted() == position.free_cells()
}
