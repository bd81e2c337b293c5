import ../game/board { Shores }
import ../search/limits { Limits }
import ../test/samples

fn probed(position: Position, player: Player, moves_next: Bool) -> Frozen<Strategy>? {
  of_probe(Probe { position, player, limits: Limits {}, in_time: none }, moves_next).found
}

test "a strategy stands wherever its player has its stones, and the opponent none of its carrier" {
  board = Board.hex(3, 3)
  bridges = probed(samples.with_stones(board, [4], []), :black, false) else panic("it's linked")
  expect bridges.wins and bridges.carrier.list() == [1, 2, 6, 7] and bridges.weak.is_empty()
  expect bridges.stands_in(samples.with_stones(board, [4, 1], [0, 3, 5, 8]))
  expect not bridges.stands_in(samples.with_stones(board, [4], [1]))
  expect not bridges.stands_in(Position.new(board))
  expect not bridges.stands_in(samples.with_stones(samples.grid(3, has_diagonals: false), [4], []))
}

test "a cut needs no cell, and doesn't win" {
  board = samples.grid(3, has_diagonals: false)
  cut = of_cut(samples.with_stones(board, [0, 4, 8], []), :black) else panic("White is cut off")
  expect not cut.wins and cut.carrier.is_empty()
  expect of_cut(samples.with_stones(board, [0, 4], []), :black) is none
}

test "two keys in parallel are firm, and win only if both do" {
  board = samples.grid(3, has_diagonals: false)
  cut = of_cut(samples.with_stones(board, [0, 3, 7], []), :black) else panic("White is cut off")
  chain = probed(samples.with_stones(board, [0, 3, 6], []), :black, false) else panic("it's joined")
  (draws, wins) = (after(7, Frozen.of(cut)), after(6, chain))
  expect draws.weak.list() == [7] and wins.weak.list() == [6] and wins.wins

  both = either(Frozen.of(draws), Frozen.of(wins))
  expect both.weak.is_empty() and not both.wins
  expect both.stands_in(samples.with_stones(board, [0, 3], []))
}

// Black can use cell 0 or 1, and White needs each of the cells after those.
fn race(white_needs: Size) -> Position {
  borders = List.filled_by(white_needs - 1, step => (2 + step, 3 + step))
  white = Shores { first: [2], second: [1 + white_needs] }
  Position.new(Board.new(2 + white_needs, borders, Shores { first: [0, 1], second: [0, 1] }, white))
}

test "in a race, a strategy also relies on the cells that keep the opponent behind" {
  ahead = probed(race(4), :black, false) else panic("Black is quicker")
  expect ahead.carrier.list() == [0, 1, 2, 3] and ahead.weak.is_empty()

  level = probed(race(1), :black, each(true, false)) else panic("Black wins by moving first")
  expect level.weak.list() == [1, 2]
  expect probed(race(2), :white, true) is none
}
