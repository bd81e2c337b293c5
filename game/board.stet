// The map that a game is played on: its cells, which of them touch, and each player's two shores.
import ./planar

pub type Player = black | white

pub table Player.opponent(self) -> Player {
  :black => :white
  :white => :black
}

// Cells are numbered from 0.
pub type Cell = Size

// A cell or a shore. The four shores are numbered after the cells, and each acts as a stone that
// its player has from the start.
pub type Spot = Size

pub const shore_count = 4

// The cells that lie along each of a player's shores.
pub data Shores { first: List<Int>, second: List<Int> }

pub data NoSuchCell { cell: Int }

NoSuchCell is Shown {
  fn text(self) -> Text { "the map has no cell {@cell}" }
}

pub type Board {
  pub readonly cell_count: Size,

  // Whether the map can be drawn with no borders crossing, and the players' shores alternating
  // around it. If so, one player's finished chain always blocks the other's.
  pub readonly is_flat: Bool,
  neighbors_of: List<List<Spot>>,
}
  claim @neighbors_of.size == @cell_count + shore_count

// Makes a map from the pairs of cells that touch. A pair may be given twice, or in either order.
pub fn Board.new(cell_count: Size, borders: [(Int, Int)], black: Shores, white: Shores) -> Board
    fails NoSuchCell {
  spec sides = [black.first, white.first, black.second, white.second]

  claim succeeds
    == ((every border in borders { 0 <= border.0 < cell_count and 0 <= border.1 < cell_count })
      and every side in sides {
        every cell in side { 0 <= cell < cell_count }
      })

  // Spots touch just if they were given as a border, or as a shore and a cell on it.
  claim if succeeds {
    result.cell_count == cell_count and every a: Spot {
      every b: Spot {
        result.touches(a, b) == (is_border(borders, a, b) or is_coast(sides, cell_count, a, b))
      }
    }
  }

  var neighbors_of = List.filled(cell_count + shore_count, List<Spot>())
  for at, (a, b) in borders {
    invariant every x: Spot {
      every y: Spot {
        are_neighbors(neighbors_of, x, y) == is_border(borders[..at], x, y)
      }
    }

    add_border(edit neighbors_of, checked_cell(a, cell_count), checked_cell(b, cell_count))
  }

  for shore, cells in [black.first, white.first, black.second, white.second] {
    invariant every x: Spot {
      every y: Spot {
        are_neighbors(neighbors_of, x, y)
          == (is_border(borders, x, y) or is_coast(sides[..shore], cell_count, x, y))
      }
    }

    for at, cell in cells {
      invariant every x: Spot {
        every y: Spot {
          are_neighbors(neighbors_of, x, y)
            == (is_border(borders, x, y)
              or is_coast(sides[..shore] + [cells[..at]], cell_count, x, y))
        }
      }

      add_border(edit neighbors_of, cell_count + shore, checked_cell(cell, cell_count))
    }
  }

  spec unsorted = neighbors_of
  for edit neighbors in neighbors_of {
    invariant every x: Spot {
      every y: Spot {
        are_neighbors(neighbors_of, x, y) == are_neighbors(unsorted, x, y)
      }
    }

    neighbors.sort()
    neighbors.dedup()
  }

  shores = List<Spot>.filled_by(shore_count, shore => cell_count + shore)
  Board { cell_count, is_flat: planar.fits_inside_ring(neighbors_of, shores), neighbors_of }
}

spec fn are_neighbors(neighbors_of: [List<Spot>], a: Spot, b: Spot) -> Bool {
  a < neighbors_of.size and neighbors_of[a].has(b)
}

spec fn is_border(borders: [(Int, Int)], a: Int, b: Int) -> Bool {
  a != b and any border in borders {
    (border.0 == a and border.1 == b) or (border.0 == b and border.1 == a)
  }
}

// One spot is a shore, and the other is among the cells of that side.
spec fn is_coast(sides: [[Int]], cell_count: Int, a: Int, b: Int) -> Bool {
  (sides.get(a - cell_count) is some(cells) and cells.has(b))
    or (sides.get(b - cell_count) is some(others) and others.has(a))
}

// The board of Hex. A cell's number is row * columns + column, and each row lies half a cell to the
// right of the one above. Black joins the top to the bottom, and White the left to the right.
pub fn Board.hex(rows: Size, columns: Size) -> Board {
  require rows > 0, columns > 0

  var borders = List<(Int, Int)>()
  for row in 0..rows {
    for column in 0..columns {
      cell = row * columns + column
      if column + 1 < columns { borders.push((cell, cell + 1)) }
      if row + 1 < rows { borders.push((cell, cell + columns)) }
      if row + 1 < rows and column > 0 { borders.push((cell, cell + columns - 1)) }
    }
  }

  black = Shores {
    first: List.filled_by(columns, column => column),
    second: List.filled_by(columns, column => (rows - 1) * columns + column),
  }

  white = Shores {
    first: List.filled_by(rows, row => row * columns),
    second: List.filled_by(rows, row => row * columns + columns - 1),
  }

  Board.new(rows * columns, borders, black, white) catch _ { panic("every cell is on the board") }
}

pub fn Board.spot_count(self) -> Size { @neighbors_of.size }

pub fn Board.neighbors(self, spot: Spot) -> [Spot] { @neighbors_of[spot] }

pub fn Board.touches(self, a: Spot, b: Spot) -> Bool {
  a < @neighbors_of.size and @neighbors_of[a].has(b)
}

pub fn Board.shores(self, player: Player) -> (Spot, Spot) {
  match player {
    :black => (@cell_count, @cell_count + 2)
    :white => (@cell_count + 1, @cell_count + 3)
  }
}

// A row of spots from start to end, in which each touches the next.
pub spec fn is_path(spots: [Spot], start: Spot, end: Spot, board: Board) -> Bool {
  spots.size >= 1
    and spots[0] == start
    and spots[spots.size - 1] == end
    and every i in 1..spots.size { board.touches(spots[i - 1], spots[i]) }
}

fn checked_cell(cell: Int, cell_count: Size) -> Cell {
  if not 0 <= cell < cell_count { fail NoSuchCell { cell } }
  cell
}

fn add_border(edit neighbors_of: List<List<Spot>>, a: Spot, b: Spot) {
  if a == b { return }
  neighbors_of[a].push(b)
  neighbors_of[b].push(a)
}
