// The map that a game is played on: its cells, which of them touch, and each player's two shores.
import ./peeling { Chord, has_crossing }
import ./planar

pub type Player = black | white

pub table Player.opponent(self) -> Player {
  :black => :white
  :white => :black
}

// Cells are numbered from 0.
pub type Cell = Size

// A cell or a shore. The four shores are numbered after the cells, and each acts as a stone that
// its player has from the start.
pub type Spot = Size

pub const shore_count = 4

// The cells that lie along each of a player's shores.
pub data Shores { first: List<Int>, second: List<Int> }

pub data NoSuchCell { cell: Int }

NoSuchCell is Shown {
  fn text(self) -> Text { "the map has no cell {@cell}" }
}

pub type Board {
  pub readonly cell_count: Size,

  // Whether the map can be drawn with no borders crossing, and the players' shores alternating
  // around it. If so, one player's finished chain always blocks the other's.
  pub readonly is_flat: Bool,
  neighbors_of: List<List<Spot>>,
}
  claim @neighbors_of.size == @cell_count + shore_count
  claim lists(@neighbors_of, (a, b) => are_neighbors(@neighbors_of, b, a))  // Borders go both ways.
  claim if @is_flat { not has_crossing(@neighbors_of, ring_of_shores(@cell_count)) }

// Makes a map from the pairs of cells that touch. A pair may be given twice, or in either order.
pub fn Board.new(cell_count: Size, borders: [(Int, Int)], black: Shores, white: Shores) -> Board
    fails NoSuchCell {
  spec sides = [black.first, white.first, black.second, white.second]

  claim succeeds == (borders_fit(borders, cell_count) and sides_fit(sides, cell_count))
  claim if succeeds { result.cell_count == cell_count }

  // Spots touch just if they were given as a border, or as a shore and a cell on it.
  claim if succeeds {
    lists(
      result.neighbors_of,
      (a, b) => is_border(borders, a, b) or is_coast(sides, cell_count, a, b),
    )
  }

  // Each player gets their own shores, as callers and the other claims see them.
  claim if succeeds {
    result.has_shores(:black, black) and result.has_shores(:white, white)
  }

  var neighbors_of = list_borders(cell_count, borders)
  add_coasts(edit neighbors_of, cell_count, [black.first, white.first, black.second, white.second])
  sort_neighbors(edit neighbors_of)
  shores = List<Spot>.filled_by(shore_count, shore => cell_count + shore)
  Board { cell_count, is_flat: planar.fits_inside_ring(neighbors_of, shores), neighbors_of }
}

fn list_borders(cell_count: Size, borders: [(Int, Int)]) -> List<List<Spot>> {
  claim succeeds == borders_fit(borders, cell_count)
  claim if succeeds {
    result.size == cell_count + shore_count and lists(result, (a, b) => is_border(borders, a, b))
  }

  var neighbors_of = List.filled(cell_count + shore_count, List<Spot>())
  for (one, other) in borders {
    add_border(edit neighbors_of, checked_cell(one, cell_count), checked_cell(other, cell_count))
  }

  neighbors_of
}

fn add_coasts(edit neighbors_of: List<List<Spot>>, cell_count: Size, sides: [List<Int>]) {
  claim succeeds == sides_fit(sides, cell_count)
  claim neighbors_of.size == old neighbors_of.size
  claim if succeeds {
    lists(
      neighbors_of,
      (a, b) => are_neighbors(old neighbors_of, a, b) or is_coast(sides, cell_count, a, b),
    )
  }

  for shore, cells in sides {
    for at, cell in cells {
      invariant lists(
        neighbors_of,
        (a, b) => are_neighbors(old neighbors_of, a, b)
          or is_coast(sides[..shore] + [cells[..at]], cell_count, a, b),
      )

      add_border(edit neighbors_of, cell_count + shore, checked_cell(cell, cell_count))
    }
  }
}

fn sort_neighbors(edit neighbors_of: List<List<Spot>>) {
  claim neighbors_of.size == old neighbors_of.size
  claim lists(neighbors_of, (a, b) => are_neighbors(old neighbors_of, a, b))

  for edit neighbors in neighbors_of {
    invariant lists(neighbors_of, (a, b) => are_neighbors(old neighbors_of, a, b))

    neighbors.sort()
    neighbors.dedup()
  }
}

spec fn Board.has_shores(self, player: Player, given: Shores) -> Bool {
  every cell: Cell {
    @touches(@shores(player).0, cell) == given.first.has(cell)
      and @touches(@shores(player).1, cell) == given.second.has(cell)
  }
}

spec fn ring_of_shores(cell_count: Size) -> [Spot] {
  [cell_count, cell_count + 1, cell_count + 2, cell_count + 3]
}

spec fn borders_fit(borders: [(Int, Int)], cell_count: Int) -> Bool {
  every border in borders { 0 <= border.0 < cell_count and 0 <= border.1 < cell_count }
}

spec fn sides_fit(sides: [[Int]], cell_count: Int) -> Bool {
  every side in sides {
    every cell in side { 0 <= cell < cell_count }
  }
}

// Each spot's list has just the spots that it should touch.
spec fn lists(neighbors_of: [List<Spot>], should_touch: fn(Spot, Spot) -> Bool) -> Bool {
  every a: Spot {
    every b: Spot { are_neighbors(neighbors_of, a, b) == should_touch(a, b) }
  }
}

spec fn are_neighbors(neighbors_of: [List<Spot>], a: Spot, b: Spot) -> Bool {
  a < neighbors_of.size and neighbors_of[a].has(b)
}

spec fn is_border(borders: [(Int, Int)], a: Int, b: Int) -> Bool {
  a != b and any border in borders {
    (border.0 == a and border.1 == b) or (border.0 == b and border.1 == a)
  }
}

// One spot is a shore, and the other is among the cells of that side.
spec fn is_coast(sides: [[Int]], cell_count: Int, a: Int, b: Int) -> Bool {
  (sides.get(a - cell_count) is some(cells) and cells.has(b))
    or (sides.get(b - cell_count) is some(others) and others.has(a))
}

// The board of Hex. A cell's number is row * columns + column, and each row lies half a cell to the
// right of the one above. Black joins the top to the bottom, and White the left to the right.
pub fn Board.hex(rows: Size, columns: Size) -> Board {
  require rows > 0, columns > 0

  var borders = List<(Int, Int)>()
  for row in 0..rows {
    for column in 0..columns {
      cell = row * columns + column
      if column + 1 < columns { borders.push((cell, cell + 1)) }
      if row + 1 < rows { borders.push((cell, cell + columns)) }
      if row + 1 < rows and column > 0 { borders.push((cell, cell + columns - 1)) }
    }
  }

  black = Shores {
    first: List.filled_by(columns, column => column),
    second: List.filled_by(columns, column => (rows - 1) * columns + column),
  }

  white = Shores {
    first: List.filled_by(rows, row => row * columns),
    second: List.filled_by(rows, row => row * columns + columns - 1),
  }

  Board.new(rows * columns, borders, black, white) catch _ { panic("every cell is on the board") }
}

pub fn Board.spot_count(self) -> Size { @neighbors_of.size }

pub fn Board.neighbors(self, spot: Spot) -> [Spot] { @neighbors_of[spot] }

pub fn Board.touches(self, a: Spot, b: Spot) -> Bool {
  a < @neighbors_of.size and @neighbors_of[a].has(b)
}

pub fn Board.shores(self, player: Player) -> (Spot, Spot) {
  match player {
    :black => (@cell_count, @cell_count + 2)
    :white => (@cell_count + 1, @cell_count + 3)
  }
}

// A row of spots from start to end, in which each touches the next.
pub spec fn is_path(spots: [Spot], start: Spot, end: Spot, board: Board) -> Bool {
  spots.size >= 1
    and spots[0] == start
    and spots[spots.size - 1] == end
    and every i in 1..spots.size { board.touches(spots[i - 1], spots[i]) }
}

// On a flat map, a path between Black's shores always meets one between White's.
pub proof fn paths_meet(board: Board, black: [Spot], white: [Spot]) {
  require board.is_flat
  require is_path(black, board.shores(:black).0, board.shores(:black).1, board)
  require is_path(white, board.shores(:white).0, board.shores(:white).1, board)
  claim any spot in black { white.has(spot) }

  if every spot in black { not white.has(spot) } {
    (one, other) =
      (Chord { nodes: black, start: 0, end: 2 }, Chord { nodes: white, start: 1, end: 3 })
    peeling.found_crossing(one, other, board.neighbors_of, ring_of_shores(board.cell_count))
  }
}

fn checked_cell(cell: Int, cell_count: Size) -> Cell {
  if not 0 <= cell < cell_count { fail NoSuchCell { cell } }
  cell
}

fn add_border(edit neighbors_of: List<List<Spot>>, a: Spot, b: Spot) {
  if a == b { return }
  neighbors_of[a].push(b)
  neighbors_of[b].push(a)
}
