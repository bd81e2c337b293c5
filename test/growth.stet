// Checks that time and memory grow in step with a map. Each job gets several times what it needs,
// and is large enough that it would need far more if its cost grew with the square of its size.
import random
import tasks
import uncut { Board, Links, Position, Shores }
import ./samples { no_shores }

const budget = tasks.Limits { cpu: :total(30s), memory: 1 << 30 }

fn main() {
  Console.print("many cells on both shores")
  tasks.isolated(limits: budget, () => make_ferries(3_000))
  for shape in Shape.all {
    Console.print("a grown {shape}")
    tasks.isolated(limits: budget, () => expect_flat(grown_map(shape, 200_000)))
  }

  for rows in [1, 3, 300] {
    Console.print("Hex with {rows} rows")
    tasks.isolated(limits: budget, () => expect_flat(Board.hex(rows, 150_000 / rows)))
  }

  Console.print("a long chain")
  tasks.isolated(limits: budget, () => check_chain(200_000))
  for seed in 1..=3 {
    Console.print("stretched game {seed}")
    tasks.isolated(limits: budget, () => play_stretched(seed, 10_000))
  }
}

fn make_ferries(count: Size) {
  cells = List<Int>.filled_by(count, cell => cell)
  expect_flat(Board.new(count, [], Shores { first: cells, second: cells }, no_shores))
}

type Shape = book | fan | ladder | snake | tree | thicket

// Each new cell touches both ends of an earlier border, which keeps the map flat. The shape comes
// from which border is chosen.
fn grown_map(shape: Shape, cell_count: Size) -> Board {
  var rng = random.new(1), borders: List<(Int, Int)> = [(0, 1), (0, 2), (1, 2)]
  for cell in 3..cell_count {
    chosen = match shape {
      :book => 0
      :fan => borders.size - 2
      :ladder => borders.size - 1
      :snake => borders.size - rng.between(1, 2)
      :tree => cell - 2
      :thicket => rng.below(borders.size)
    }

    (one, other) = borders[chosen]
    borders.extend([(one, cell), (other, cell)])
  }

  Board.new(cell_count, borders, Shores { first: [0], second: [1] }, no_shores)
}

fn expect_flat(board: Board) {
  if not board.is_flat { panic("the map is flat") }
}

fn check_chain(length: Size) {
  borders = List.filled_by(length - 1, cell => (cell, cell + 1))
  black = Shores { first: [0], second: [length - 1] }
  var chain = Position.new(Board.new(length, borders, black, no_shores))
  for cell in chain.free_cells() { chain.place(:black, cell) }
  route = Links.find(chain, :black).across()?.route() else panic("a finished chain is found")
  if route.size != length + 2 { panic("the route is the whole chain") }
}

// Draws a Hex position in which Black has a connection, stretches it, and plays that out.
fn play_stretched(seed: Int, length: Size) {
  var rng = random.new(seed), game = Position.new(Board.hex(9, 9))
  while Links.find(game, :black).across() is none {
    game = samples.with_random_stones(edit rng, Position.new(Board.hex(9, 9)), 50)
  }

  var connection = Links.find(stretched(game, length), :black).across() else panic("it's the same")
  _ = connection.advance()
  while rng.choice(connection.carrier()) is some(intrusion) { _ = connection.answer(intrusion) }
  if connection.advance() is not none { panic("the replies end in a chain") }
}

// Puts a chain of so many more stones between each two of Black's that touch. White has no shores.
fn stretched(game: Position, length: Size) -> Position {
  (board, layout) = (game.board, samples.Layout.of(game.board))
  var borders = List<(Int, Int)>(), cell_count = board.cell_count
  for (cell, other) in layout.borders {
    var end = cell
    if game.owner(cell) == :black and game.owner(other) == :black {
      for added in cell_count..cell_count + length {
        borders.push((replace(edit end, added), added))
      }

      cell_count += length
    }

    borders.push((end, other))
  }

  var position = Position.new(Board.new(cell_count, borders, layout.black, no_shores))
  for cell in 0..board.cell_count {
    if game.owner(cell) is some(player) { position.place(player, cell) }
  }

  for cell in board.cell_count..cell_count { position.place(:black, cell) }
  position
}
