import random
import ./game/board { Board }
import ./test/samples

// The laws say nothing where no win is reported, so this also counts the wins. They're on maps that
// are too large to solve by trying every move.
test "wins are reported and carried out on large maps where chains can cross" {
  var rng = random.new(1), open_wins = 0
  for round in 0..120 {
    board = if round % 2 == 0 {
      samples.grid(6, has_diagonals: true)
    } else {
      samples.random_board(edit rng, 40)
    }

    position = samples.scattered(edit rng, board, rng.between(12, 24))
    if board.is_flat or Player.all.any(player => position.has_joined(player)) { continue }
    (to_move, limits) = (Player.all[rng.below(2)], Limits { carrier: 8 })
    moves = rng.sample(position.free_cells(), 12).map(cell => Int(cell))
    expect winner_wins(position, to_move, limits, moves)
    expect other_moves_lose(position, to_move, limits, moves)
    open_wins += Int(Analysis.of(position, to_move, limits).winner is not none)
  }

  expect open_wins >= 20
}

// Limits are generated, so they include the least and the greatest that their types allow.
test "no limits make a call panic" (seed: u64, limits: Limits) {
  var rng = random.new(seed)
  position = samples.small_position(edit rng, 9)
  moves = rng.sample(position.free_cells(), 4).map(cell => Int(cell))
  expect winner_wins(position, Player.all[rng.below(2)], limits, moves)
}

test "a map with so many empty cells that they share bits makes no call panic" (seed: u64) {
  var rng = random.new(seed)
  (small, bit_count) = (samples.small_position(edit rng, 9), rng.between(3, 9))
  position = samples.spread_out(edit rng, small, period: 1024, bit_count: bit_count)
  expect winner_wins(position, Player.all[rng.below(2)], Limits {}, [])
}

test "plans keep their word on maps that are too large to try every defense" (seed: u64) {
  var rng = random.new(seed)
  board = each(Board.hex(5, 5), samples.grid(5, has_diagonals: each(true, false)))
  position = samples.scattered(edit rng, board, 12)
  (moves, limits) = (List.filled_by(20, _ => rng.between(-1, 30)), Limits { work: 3_000_000 })
  expect plans_keep_their_word(
    position,
    Player.all[rng.below(2)],
    limits,
    Player.all[rng.below(2)],
    moves,
  )
}
