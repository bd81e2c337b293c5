import random
import ../test/answers { lowest_helpful_cell }
import ../test/samples

test "nearer_cell is the lowest cell whose stone lowers the number that are needed" (seed: u64) {
  var rng = random.new(seed)
  board = each(samples.random_board(edit rng, 30), samples.grid(6, has_diagonals: false))
  (position, player) = (samples.scattered(edit rng, board, rng.between(10, 30)), each(Player.all))
  needed = position.stones_needed(player) else return
  if needed > 0 {
    expect nearer_cell(position, player) == lowest_helpful_cell(position, player)
  }
}
