// Runs the built package on maps that are too large or too dense for the other tests. None may make
// it panic or hang, and each connection has to end as a chain.
import random { Rng }
import uncut { Analysis, Board, Player, Position }
import ../test/samples { map_of, with_random_stones }

fn main() {
  var rng = random.new(1)

  // The longest proof is one chain of stones from shore to shore.
  line = List.filled_by(19_999, cell => (cell, cell + 1))
  var chain = Position.new(map_of(20_000, line, shore_size: 2))
  for cell in chain.free_cells() { chain.place(:black, cell) }
  if analyze("a long chain", chain, :white) != :black { panic("a finished chain wins") }

  for stone_count in [0, 4, 40, 100] {
    for (name, board) in crowded_maps(edit rng) {
      position = with_random_stones(edit rng, Position.new(board), stone_count)
      _ = analyze("{name} with {stone_count} stones", position, :black)
    }
  }

  // Its empty cells share bits, and most of its pairs are beyond the index's table.
  _ = analyze("a huge Hex board", half_full_hex(edit rng, 200), :black)

  // Between them, these use masks of every width.
  for side in [11, 14, 19, 22, 25, 27, 40] {
    _ = analyze("Hex {side}", half_full_hex(edit rng, side), :white)
  }
}

fn half_full_hex(edit rng: Rng, side: Size) -> Position {
  with_random_stones(edit rng, Position.new(Board.hex(side, side)), side * side / 2)
}

fn crowded_maps(edit rng: Rng) -> List<(Text, Board)> {
  pairs = samples.every_pair(200)
  [
    ("a clique", map_of(200, pairs, shore_size: 2)),
    ("two halves", map_of(200, pairs.filter(((a, b)) => (a + b) % 2 == 1), shore_size: 2)),
    ("layers", map_of(200, pairs.filter(((a, b)) => a / 20 == b / 20 + 1), shore_size: 2)),
    ("a star", map_of(2000, List.filled_by(2000, cell => (cell, 10)), shore_size: 2)),
    ("a tangle", map_of(200, rng.sample(pairs, 800), shore_size: 2)),
  ]
}

// Returns the winner. Both players' connections are played out against intrusions.
fn analyze(name: Str, position: Position, to_move: Player) -> Player? {
  Console.print(name)
  analysis = Analysis.of(position, to_move)
  for found in [analysis.attack, analysis.threat] {
    var connection = copy found else continue
    _ = connection.advance()
    while connection.carrier().first() is some(intrusion) {
      _ = connection.answer(intrusion) else connection.advance()
    }

    if not connection.position.has_joined(connection.player) { panic("the replies end in a chain") }
  }

  analysis.winner
}
