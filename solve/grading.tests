import random
import ../game/board { Board }
import ../test/answers { cells_graded }
import ../test/samples
import ./model { Model }

// Checks each grade that's known against trying every move.
fn expect_right(moves: [GradedMove], position: Position, to_move: Player) {
  expect moves.map(move => move.cell)
    == if is_finished(position) { [] } else { position.free_cells() }
  var slow = Model.new()
  for GradedMove { cell, grade } in moves {
    if grade == :unknown { continue }
    winner = slow.winner_after(position, to_move, cell)
    expect grade == if winner is none { :draw } else if winner == to_move { :win } else { :loss }
  }
}

test "with enough work every move is graded, whatever the other limits" (seed: u64, drawn: Limits) {
  var rng = random.new(seed)
  (position, to_move) = (samples.small_position(edit rng, 7), Player.all[rng.below(2)])
  moves = grade_moves(position, to_move, each(Limits {}, Limits { ..drawn, work: 1 << 40 }))
  expect cells_graded(moves, :unknown) == []
  expect_right(moves, position, to_move)
}

test "with too little work, no grade is wrong, and a move that's no defense is a loss" (seed: u64) {
  var rng = random.new(seed)
  (position, to_move) = (samples.small_position(edit rng, 7), Player.all[rng.below(2)])
  limits = Limits { work: rng.below(1 << rng.between(8, 20)), carrier: each(2, 96) }
  moves = grade_moves(position, to_move, limits)
  expect_right(moves, position, to_move)
  analysis = Analysis.of(position, to_move, limits)
  expect moves.all(move => move.grade == :loss or analysis.defenses.has(move.cell))
  if analysis.winner == to_move and not moves.is_empty() { expect cells_graded(moves, :win) != [] }
}

test "13 openings of 5 by 5 Hex win, and the other 12 lose" {
  position = Position.new(Board.hex(5, 5))
  moves = grade_moves(position, :black, Limits {})
  expect cells_graded(moves, :win) == [4, 6, 7, 8, 9, 11, 12, 13, 15, 16, 17, 18, 20]
  expect cells_graded(moves, :loss).size == 12
  expect cells_graded(grade_moves(position, :black, Limits { work: 0 }), :unknown).size == 25
}

// bench/solving.stet grades this position with the default work.
test "hard moves leave work for the easy ones" {
  position =
    samples.with_stones(Board.hex(9, 9), [32, 39, 48, 53, 56, 64], [31, 40, 41, 55, 57, 65])
  moves = grade_moves(position, :black, Limits { work: 200_000_000 })
  expect cells_graded(moves, :win).has(29) and cells_graded(moves, :win).has(30)
  expect cells_graded(moves, :unknown) != []
}

test "a grid without diagonals has wins, draws and losses" {
  position = samples.with_stones(samples.grid(3, has_diagonals: false), [0, 3], [4, 7])
  moves = grade_moves(position, :black, Limits {})
  expect cells_graded(moves, :win) == [6] and cells_graded(moves, :draw) == [5, 8]
  expect cells_graded(moves, :loss) == [1, 2]
}

test "once both players are cut off, every move draws, even with no work" {
  position = samples.with_stones(samples.grid(3, has_diagonals: false), [0, 4, 8], [1, 3, 5])
  expect cells_graded(grade_moves(position, each(Player.all), Limits { work: 0 }), :draw)
    == [2, 6, 7]
}

test "one move wins a race between two firm connections" {
  position = samples.with_stones(samples.grid(4, has_diagonals: true), [9, 11, 13], [4, 15])
  moves = grade_moves(position, :white, Limits {})
  expect cells_graded(moves, :win) == [5] and cells_graded(moves, :loss).size == 10
}

test "every move loses a lost race, even with no links to help" {
  position = samples.with_stones(samples.grid(4, has_diagonals: true), [4, 5, 9], [6, 7])
  limits = each(Limits {}, Limits { firm_links: 1, threats: 1, carrier: 0, work: 1 << 40 })
  expect cells_graded(grade_moves(position, :white, limits), :loss).size == 11
}

test "a finished game has no grades" {
  position = samples.with_stones(Board.hex(3, 3), [0, 3, 6], [])
  expect grade_moves(position, each(Player.all), each(Limits {}, Limits { work: 0 })) == []

  both = samples.with_stones(samples.grid(3, has_diagonals: true), [0, 4, 7], [3, 1, 2])
  expect grade_moves(both, :black, Limits {}) == []
}
