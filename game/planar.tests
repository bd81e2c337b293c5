import random
import ./board { Board, Shores }
import ./samples

test "Hex boards and plain grids are flat" {
  expect Board.hex(each(1, 2, 3, 11), each(1, 2, 7, 19)).is_flat
  expect samples.grid(6, has_diagonals: false).is_flat
}

test "a grid with diagonals isn't" {
  expect not samples.grid(each(2, 5), has_diagonals: true).is_flat
}

// Returns a 5 by 5 Hex board with its cells renumbered, some borders left out, and others added.
fn altered_hex(edit rng: random.Rng, kept_share: F64, tunnels: [(Int, Int)]) -> Board {
  hex = Board.hex(5, 5)
  var names: List<Int> = List.filled_by(25, cell => cell)
  rng.shuffle(edit names)
  var borders = tunnels.map(((a, b)) => (names[a], names[b]))
  for a in 0..25 {
    for b in hex.neighbors(a) {
      if b < a and rng.chance(kept_share) { borders.push((names[a], names[b])) }
    }
  }

  sides = List.filled_by(4, side => hex.neighbors(25 + side).map(cell => names[cell]))
  black = Shores { first: sides[0], second: sides[2] }
  Board.new(25, borders, black, Shores { first: sides[3], second: sides[1] })
}

test "a flat map stays flat when it's renumbered and loses borders" (seed: u64) {
  var rng = random.new(seed)
  expect altered_hex(edit rng, 0.7, []).is_flat
}

test "one tunnel is noticed" (seed: u64) {
  var rng = random.new(seed)
  expect not altered_hex(edit rng, 1.0, [(11, 13)]).is_flat
}

test "both players can never join on a map that's called flat" (seed: u64) {
  var rng = random.new(seed)
  cells = [0, 1, 2, 3, 4, 5, 6]
  for _ in 0..5 {
    board = samples.random_board(edit rng, cells.size)
    if not board.is_flat { continue }
    for coloring in 0..1 << cells.size {
      black = cells.filter(cell => (coloring >> cell) & 1 == 1)
      full = samples.with_stones(board, black, cells.filter(cell => not black.has(cell)))
      expect not (full.has_joined(:black) and full.has_joined(:white))
    }
  }
}
