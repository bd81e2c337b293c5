// Runs the built package on maps that are too large or too dense for the other tests. None may make
// it panic or hang, and each connection has to end as a chain.
import random { Rng }
import uncut { Analysis, Board, Player, Position, Shores }

fn main() {
  var rng = random.new(1)

  // The longest proof is one chain of stones from shore to shore.
  var chain = Position.new(map_of(20_000, List.filled_by(19_999, cell => (cell, cell + 1))))
  for cell in chain.free_cells() { chain.place(:black, cell) }
  if analyze("a long chain", chain, :white) != :black { panic("a finished chain wins") }

  for stone_count in [0, 4, 40, 100] {
    for (name, board) in crowded_maps(edit rng) {
      _ = analyze(
        "{name} with {stone_count} stones",
        scattered(edit rng, board, stone_count),
        :black,
      )
    }
  }

  // Its empty cells share bits, and most of its pairs are beyond the index's table.
  _ = analyze("a huge Hex board", scattered(edit rng, Board.hex(200, 200), 20_000), :black)

  // Between them, these use masks of every width.
  for side in [11, 14, 19, 22, 25, 27, 40] {
    _ = analyze("Hex {side}", scattered(edit rng, Board.hex(side, side), side * side / 2), :white)
  }
}

fn crowded_maps(edit rng: Rng) -> List<(Text, Board)> {
  pairs = List.filled_by(200 * 200, at => (at / 200, at % 200))
  [
    ("a clique", map_of(200, pairs)),
    ("two halves", map_of(200, pairs.filter(((a, b)) => (a + b) % 2 == 1))),
    ("layers", map_of(200, pairs.filter(((a, b)) => a / 20 == b / 20 + 1))),
    ("a star", map_of(2000, List.filled_by(2000, cell => (cell, 10)))),
    ("a tangle", map_of(200, rng.sample(pairs, 800))),
  ]
}

// Each shore is two cells at one end of the numbers.
fn map_of(count: Size, borders: [(Int, Int)]) -> Board {
  black = Shores { first: [0, 1], second: [count - 1, count - 2] }
  Board.new(count, borders, black, Shores { first: [2, 3], second: [count - 3, count - 4] })
}

fn scattered(edit rng: Rng, board: Board, stone_count: Size) -> Position {
  var position = Position.new(board)
  for turn, cell in rng.sample(position.free_cells(), stone_count) {
    position.place(Player.all[turn % 2], cell)
  }

  position
}

// Returns the winner. Both players' connections are played out against intrusions.
fn analyze(name: Str, position: Position, to_move: Player) -> Player? {
  Console.print(name)
  analysis = Analysis.of(position, to_move)
  for found in [analysis.attack, analysis.threat] {
    var connection = copy found else continue
    _ = connection.advance()
    while connection.carrier().first() is some(intrusion) {
      _ = connection.answer(intrusion) else connection.advance()
    }

    if not connection.position.has_joined(connection.player) { panic("the replies end in a chain") }
  }

  analysis.winner
}
