// Maps and positions for the tests, scripts and benchmarks. It isn't a .tests file, since only
// tests can import one of those.
import random { Rng }
import ../game/board { Board, Player, Shores }
import ../game/position { Position }

pub const no_shores = Shores { first: [], second: [] }

// A square grid. With diagonals both players can get across, and without them neither may.
pub fn grid(side: Size, has_diagonals: Bool) -> Board {
  var borders = List<(Int, Int)>()
  for a in 0..side * side {
    for b in 0..a {
      (down, across) = (a / side - b / side, (a % side - b % side).abs())
      if down + across == 1 or (has_diagonals and down == 1 and across == 1) {
        borders.push((a, b))
      }
    }
  }

  black = Shores {
    first: List.filled_by(side, i => i),
    second: List.filled_by(side, i => side * (side - 1) + i),
  }

  white = Shores {
    first: List.filled_by(side, i => side * i),
    second: List.filled_by(side, i => side * i + side - 1),
  }

  Board.new(side * side, borders, black, white)
}

// Any cell may touch any other, and lie on any of the shores.
pub fn random_board(edit rng: Rng, cell_count: Size) -> Board {
  borders = List.filled_by(
    rng.below(3 * cell_count + 1),
    _ => (rng.below(cell_count), rng.below(cell_count)),
  )

  black = random_shores(edit rng, cell_count)
  Board.new(cell_count, borders, black, random_shores(edit rng, cell_count))
}

fn random_shores(edit rng: Rng, cell_count: Size) -> Shores {
  first = List.filled_by(rng.between(1, 3), _ => rng.below(cell_count))
  Shores { first, second: List.filled_by(rng.between(1, 3), _ => rng.below(cell_count)) }
}

// Each of Black's shores is so many cells at one end of the numbers, and White's come next to them.
pub fn map_of(count: Size, borders: [(Int, Int)], shore_size: Size) -> Board {
  low = List<Int>.filled_by(2 * shore_size, cell => cell)
  high = low.map(cell => count - 1 - cell)
  black = Shores { first: low[..shore_size], second: high[..shore_size] }
  Board.new(count, borders, black, Shores { first: low[shore_size..], second: high[shore_size..] })
}

// The borders of a map whose cells all touch.
pub fn every_pair(count: Size) -> List<(Int, Int)> {
  List.filled_by(count * count, at => (at / count, at % count))
}

// What `Board.new` needs in order to make a map again, so that a test can alter it.
pub data Layout { borders: List<(Int, Int)>, black: Shores, white: Shores }

// It lists each border once, with its higher cell first.
pub fn Layout.of(board: Board) -> Layout {
  var borders = List<(Int, Int)>()
  for cell in 0..board.cell_count {
    for other in board.neighbors(cell) {
      if other < cell { borders.push((cell, other)) }
    }
  }

  Layout { borders, black: shores_of(board, :black), white: shores_of(board, :white) }
}

fn shores_of(board: Board, player: Player) -> Shores {
  (first, second) = board.shores(player)
  Shores {
    first: board.neighbors(first).map(cell => Int(cell)),
    second: board.neighbors(second).map(cell => Int(cell)),
  }
}

pub fn Layout.renumbered(self, name_of: fn(Int) -> Int) -> Layout {
  Layout {
    borders: @borders.map(((a, b)) => (name_of(a), name_of(b))),
    black: Shores { first: @black.first.map(name_of), second: @black.second.map(name_of) },
    white: Shores { first: @white.first.map(name_of), second: @white.second.map(name_of) },
  }
}

pub fn with_stones(board: Board, black: [Int], white: [Int]) -> Position {
  var position = Position.new(board)
  for cell in black { position.place(:black, cell) }
  for cell in white { position.place(:white, cell) }
  position
}

// Adds so many stones on random cells, which these players place in turn.
pub fn with_random_stones(
  edit rng: Rng,
  take position: Position,
  count: Size,
  players: [Player] = Player.all,
) -> Position {
  for turn, cell in rng.sample(position.free_cells(), count) {
    position.place(players[turn % players.size], cell)
  }

  position
}

// Fills the board at random, with the players taking turns, until only so many cells are empty.
pub fn scattered(edit rng: Rng, board: Board, free_count: Size) -> Position {
  var position = Position.new(board), cells = position.free_cells()
  rng.shuffle(edit cells)
  for turn in free_count..cells.size { position.place(Player.all[turn % 2], cells[turn]) }
  position
}

// A position with few empty cells, on one of several kinds of map.
pub fn small_position(edit rng: Rng, free_count: Size) -> Position {
  board = match rng.below(6) {
    0 => grid(4, has_diagonals: rng.chance(0.5))
    1 | 2 => random_board(edit rng, free_count + 4)
    else => Board.hex(rng.between(2, 4), rng.between(3, 5))
  }

  scattered(edit rng, board, free_count)
}

// Renumbers a position among many empty cells that touch nothing, so that its own empty cells share
// a few bits of any mask whose size divides `period`.
pub fn spread_out(edit rng: Rng, position: Position, period: Size, bit_count: Size) -> Position {
  (free, count) = (position.free_cells(), position.board.cell_count)
  rows = free.size.ceil_div(bit_count) + 1
  places = List.filled_by(rows * bit_count, at => at / bit_count * period + at % bit_count)

  // The stones come last, since they have no bits.
  var names = List<Int>.filled_by(count, cell => rows * period + cell)
  for at, place in rng.sample(places, free.size) { names[free[at]] = place }
  Layout { borders, black, white } = Layout.of(position.board).renumbered(cell => names[cell])
  var spread = Position.new(Board.new(rows * period + count, borders, black, white))
  for cell in 0..count {
    if position.owner(cell) is some(player) { spread.place(player, names[cell]) }
  }

  spread
}

// The empty cells between one stone of a row and the next. In its borders, the first stone is 0,
// its own cells are 1 to `width`, and the next stone comes after those.
pub data Gap { width: Size, borders: List<(Int, Int)> }

// Any one of its cells joins the two stones.
pub fn simple_gap(width: Size) -> Gap {
  var borders = List<(Int, Int)>()
  for cell in 1..=width { borders.extend([(0, cell), (cell, width + 1)]) }
  Gap { width, borders }
}

// A part of a map: stones with the same gap between each and the next. Its cells are numbered in
// order, up to but not including `end`, and its shores are its first and last stones.
pub data Row { stones: List<Int>, borders: List<(Int, Int)>, shores: Shores, end: Size }

pub fn Row.new(gap_count: Size, gap: Gap, start: Size = 0) -> Row {
  stones = List<Int>.filled_by(gap_count + 1, at => start + at * (gap.width + 1))
  var borders = List<(Int, Int)>()
  for stone in stones[..gap_count] {
    borders.extend(gap.borders.map(((a, b)) => (stone + a, stone + b)))
  }

  last = stones[gap_count]
  Row { stones, borders, shores: Shores { first: [start], second: [last] }, end: last + 1 }
}

// A map that's just one row of simple gaps, which is Black's. White has no shores.
pub fn row_of_gaps(count: Size, width: Size) -> Position {
  row = Row.new(count, simple_gap(width))
  with_stones(Board.new(row.end, row.borders, row.shores, no_shores), row.stones, [])
}
