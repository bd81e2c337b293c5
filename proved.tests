import random
import ./game/board { Board }
import ./game/samples

// The laws say nothing where no win is reported, so this also counts the wins. They're on maps that
// are too large to solve by trying every move.
test "wins are reported and carried out on large maps where chains can cross" {
  var rng = random.new(1), open_wins = 0
  for round in 0..120 {
    board = if round % 2 == 0 {
      samples.grid(6, has_diagonals: true)
    } else {
      samples.random_board(edit rng, 40)
    }

    position = samples.scattered(edit rng, board, rng.between(12, 24))
    if board.is_flat or Player.all.any(player => position.has_joined(player)) { continue }
    (to_move, limits) = (Player.all[rng.below(2)], Limits { carrier: 8 })
    moves = rng.sample(position.free_cells(), 12).map(cell => Int(cell))
    expect winner_wins(position, to_move, limits, moves)
    expect other_moves_lose(position, to_move, limits, moves)
    open_wins += Int(Analysis.of(position, to_move, limits).winner is not none)
  }

  expect open_wins >= 20
}
