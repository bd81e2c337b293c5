// Times the maps and limits that are hardest for the search, and panics if one takes too long.
import tasks
import uncut { Analysis, Board, Limits, Player, Position, Shores }

const no_shores = Shores { first: [], second: [] }

fn main() {
  many_threats = Limits { threats: 100_000, branches: 64 }
  long_lists = Limits { firm_links: 1000, threats: 1000, branches: 16 }
  expect_soon("a short row with many threats", row_of_gaps(20, 3), :white, many_threats)
  expect_soon("a long row", row_of_gaps(48, 3), :white, Limits {})
  expect_soon("a game of Hex with long lists", hex_game(), :black, long_lists)
  expect_soon("cells that all touch", Position.new(clique(1300)), :black, Limits {})
  if Analysis.of(hex_game(), :black).winner != :black { panic("the default limits find the win") }
}

// These should take under 5 s. They get twice that, in case the machine is slow.
fn expect_soon(name: Str, position: Position, to_move: Player, limits: Limits) {
  start = Clock.monotonic()
  winner = tasks.isolated(limits: tasks.Limits { cpu: :total(10s) }, () => {
    Analysis.of(position, to_move, limits).winner
  })

  Console.print("{name}: {Clock.monotonic() - start}")
  if winner == :white { panic("White has no win") }
}

fn with_stones(board: Board, black: [Int], white: [Int]) -> Position {
  var position = Position.new(board)
  for cell in black { position.place(:black, cell) }
  for cell in white { position.place(:white, cell) }
  position
}

// Black's stones run from shore to shore, and any one of `width` cells fills the gap between two.
fn row_of_gaps(count: Size, width: Size) -> Position {
  stones = List<Int>.filled_by(count + 1, gap => gap * (width + 1))
  var borders = List<(Int, Int)>()
  for gap in 0..count {
    for cell in stones[gap] + 1..stones[gap + 1] {
      borders.extend([(stones[gap], cell), (cell, stones[gap + 1])])
    }
  }

  black = Shores { first: [0], second: [stones[count]] }
  with_stones(Board.new(stones[count] + 1, borders, black, no_shores), stones, [])
}

fn hex_game() -> Position {
  black = [20, 30, 40, 50, 59, 60, 71, 72, 82, 84, 86, 92, 98, 99, 103]
  white = [3, 11, 13, 19, 29, 39, 48, 49, 51, 62, 81, 83, 93, 102, 111]
  with_stones(Board.hex(11, 11), black, white)
}

fn clique(count: Size) -> Board {
  borders = List.filled_by(count * count, at => (at / count, at % count))
  black = Shores { first: [0], second: [count - 1] }
  Board.new(count, borders, black, Shores { first: [1], second: [count - 2] })
}
