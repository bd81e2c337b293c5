import random
import ./game/board { Board, Shores }
import ./solve/model { Model }
import ./test/answers { winning_cells }
import ./test/samples { Row, no_shores, simple_gap }

test "the center of a 5 by 5 Hex board wins" {
  analysis = Analysis.of(samples.with_stones(Board.hex(5, 5), [12], []), :white)
  expect analysis.winner == :black and analysis.defenses == []
}

test "the first player wins on an empty board, and is given the move" {
  analysis = Analysis.of(Position.new(Board.hex(3, 3)), :white)
  expect analysis.winner == :white
  var attack = analysis.attack else panic("a win has a connection")
  expect attack.advance() == 4
}

test "on an uneven board, the player with the shorter way wins even as the second to move" {
  limits = Limits { joins_at_shores: true }
  expect Analysis.of(Position.new(Board.hex(3, 4)), :white, limits).winner == :black
}

test "a threat has to be met at its one weak cell" {
  expect Analysis.of(samples.with_stones(Board.hex(3, 3), [1, 7], [3, 5]), :white).defenses == [4]
}

test "a connection that can't be cut isn't a win if the opponent gets across sooner" {
  // Black can use cell 0 or 1, and White only needs cell 2.
  board =
    Board.new(3, [], Shores { first: [0, 1], second: [0, 1] }, Shores { first: [2], second: [2] })
  analysis = Analysis.of(Position.new(board), :white)
  expect analysis.threat?.is_firm() == true
  expect analysis.winner == :white and analysis.defenses.has(2)
  expect Analysis.of(samples.with_stones(board, [0], [2]), each(Player.all)).winner is none
}

test "nobody wins on a map with no cells" {
  analysis = Analysis.of(Position.new(Board.new(0, [], no_shores, no_shores)), :black)
  expect analysis.winner is none and analysis.defenses == []
}

test "wins and defenses agree with trying every move" (seed: u64) {
  var rng = random.new(seed)
  free_count = rng.between(3, 8)
  position = samples.small_position(edit rng, free_count)
  if Player.all.all(player => position.has_joined(player)) { return }
  for to_move in Player.all {
    analysis = Analysis.of(position, to_move, Limits { joins_at_shores: rng.chance(0.5) })
    var slow = Model.new()
    if analysis.winner is some(winner) { expect slow.winner(position, to_move) == winner }
    for cell in position.free_cells() {
      if analysis.defenses.has(cell) { continue }
      expect slow.winner_after(position, to_move, cell) == to_move.opponent()
    }
  }
}

// Each player has a road of their own: a row of gaps, each of which any one of `width` cells fills.
// The map isn't flat, since the roads don't meet. Black's cells come first.
fn race(black_gaps: Size, black_width: Size, white_gaps: Size, white_width: Size) -> Position {
  black = Row.new(black_gaps, simple_gap(black_width))
  white = Row.new(white_gaps, simple_gap(white_width), start: black.end)
  board = Board.new(white.end, black.borders + white.borders, black.shores, white.shores)
  samples.with_stones(board, black.stones, white.stones)
}

test "a race between two roads is won by the player who'd fill their last gap first" {
  (black, white, to_move) = (each(1..8), each(1..16), each(Player.all))
  (own, other) = if to_move == :black { (black, white) } else { (white, black) }
  position = race(black, 2, white, 2)
  analysis = Analysis.of(position, to_move)
  expect not position.board.is_flat

  // A road's player needs one stone for each gap, though its firm link has two cells for each.
  expect analysis.winner == if own <= other { to_move } else { to_move.opponent() }
  expect analysis.attack?.is_firm() == true and analysis.threat?.is_firm() == true
  expect analysis.defenses == if other < own { [] } else { position.free_cells() }
}

test "a long race is never called for the player who's behind" {
  (black, white, to_move) = (each(1..12), each(1..12), each(Player.all))
  winner = Analysis.of(race(black, each(2, 3), white, 2), to_move).winner else return

  // A gap takes one stone to fill, so an intrusion only loses a move, and the shorter road wins.
  expect winner == if black == white { to_move } else if black < white { :black } else { :white }
}

test "a threat on a map that isn't flat only narrows the defenses if it would finish first" {
  expect Analysis.of(race(1, 1, 2, 2), :white).defenses == [1]

  even = race(1, 1, 1, 2)
  expect Analysis.of(even, :white).defenses == even.free_cells()
  expect Analysis.of(even, :black).winner == :black
}

test "a finished game has its winner, however low the limits are" (seed: u64) {
  var rng = random.new(seed)
  position = samples.small_position(edit rng, 2)
  [winner] = Player.all.filter(player => position.has_joined(player)) else return
  limits = Limits { firm_links: 1, threats: 1, branches: 2, carrier: 0, total_links: 0 }
  expect Analysis.of(position, each(Player.all), Limits { work: 0 }).winner == winner
  expect Analysis.of(position, each(Player.all), limits).winner == winner
}

// Black joins their shores with cell 0 alone, or with cell 1 and then either 2 or 3. White needs
// both 4 and 5.
fn short_and_long_way(white: [Int]) -> Position {
  black = Shores { first: [0, 1], second: [0, 2, 3] }
  board = Board.new(6, [(1, 2), (1, 3), (4, 5)], black, Shores { first: [4], second: [5] })
  samples.with_stones(board, [], white)
}

test "a second way across doesn't hide a win in one move" {
  analysis = Analysis.of(short_and_long_way([4]), :black)
  expect analysis.winner == :black and analysis.attack?.carrier() == [0]
}

test "a second way across doesn't hide the only defense" {
  expect Analysis.of(short_and_long_way([]), :white).defenses == [0]
}

test "a win in one move is always reported, and so is the need to stop one" (seed: u64) {
  var rng = random.new(seed)
  free_count = rng.between(8, 20)
  position = samples.scattered(edit rng, samples.grid(each(5, 6), has_diagonals: true), free_count)
  if position.stones_needed(:black) != 1 or position.has_joined(:white) { return }
  expect Analysis.of(position, :black).winner == :black
  if position.stones_needed(:white) != 1 { expect Analysis.of(position, :white).defenses.size <= 1 }
}

test "on a flat map, the connections are the ones that a full search returns" (seed: u64) {
  var rng = random.new(seed)
  position = samples.scattered(edit rng, Board.hex(each(4, 6), 5), 14)
  analysis = Analysis.of(position, :black)
  expect analysis.attack == links.Links.find(position, :black).across()
  expect analysis.threat == links.Links.find(position, :white).across()
}

test "a player with two winning cells wins if the opponent can't join in one" {
  position = samples.with_stones(samples.grid(4, has_diagonals: true), [1, 9, 14], [6, 7])
  analysis = Analysis.of(position, :white)
  expect analysis.winner == :black and analysis.defenses == []
  var threat = analysis.threat else panic("a win has a connection")
  (intrusion, reply) = each((4, 5), (5, 4))
  expect threat.answer(intrusion) == reply
}

// Black's cell 2 and White's cell 7 are each a bridge from both of their player's shores.
const two_crosses: List<(Int, Int)> = [
  (0, 2),
  (1, 2),
  (2, 3),
  (2, 4),
  (5, 7),
  (6, 7),
  (7, 8),
  (7, 9),
]

const white_tips = Shores { first: [5, 6], second: [8, 9] }

test "with two bridges left for each, the player to move joins with their second stone" {
  board = Board.new(10, two_crosses, Shores { first: [0, 1], second: [3, 4] }, white_tips)
  to_move = each(Player.all)
  analysis = Analysis.of(samples.with_stones(board, [2], [7]), to_move)
  expect analysis.winner == to_move
  var attack = analysis.attack else panic("a win has a connection")
  _ = attack.advance()
  _ = attack.answer(each(attack.position.free_cells())) else attack.advance()
  expect attack.position.has_joined(to_move)
}

test "two bridges beat three, even as the second to move" {
  borders = two_crosses + [(3, 10), (4, 10), (10, 11), (10, 12)]
  board = Board.new(13, borders, Shores { first: [0, 1], second: [11, 12] }, white_tips)
  analysis = Analysis.of(samples.with_stones(board, [2, 10], [7]), :black)
  expect analysis.winner == :white and analysis.defenses == []
}

test "a connection counts the moves of its slowest branch" {
  black = Shores { first: [0, 1, 10], second: [3, 4, 10] }
  position = samples.with_stones(Board.new(11, two_crosses, black, white_tips), [], [7])
  analysis = Analysis.of(position, :white)
  expect links.Links.find(position, :black).across()?.is_firm() == true
  expect analysis.winner != :black and analysis.defenses == [10]
}

test "two winning cells always win, unless the opponent can join in one" (seed: u64) {
  var rng = random.new(seed)
  board = if each(true, false) {
    samples.grid(rng.between(4, 6), has_diagonals: true)
  } else {
    samples.random_board(edit rng, 24)
  }

  free_count = rng.between(6, 14)
  position = samples.scattered(edit rng, board, free_count)
  for player in Player.all {
    if position.stones_needed(player.opponent()) is some(0 | 1) { continue }
    if winning_cells(position, player).size < 2 { continue }
    analysis = Analysis.of(position, player.opponent())
    expect analysis.winner == player and analysis.defenses == []
  }
}

// Tries every defense, with the opponent first, and returns the most moves that are supplied.
fn most_moves(connection: Connection) -> Size {
  var passed = copy connection, most: Size = 0
  if passed.advance() is not none { most = 1 + most_moves(passed) }
  for cell in connection.carrier() {
    if connection.weak_cells().has(cell) { continue }
    var next = copy connection
    if (next.answer(cell) else next.advance()) is not none {
      most = max(most, 1 + most_moves(next))
    }
  }

  most
}

test "a connection counts in a race just when its supplied moves would finish first" (seed: u64) {
  var rng = random.new(seed)
  board = if each(true, false) {
    samples.grid(rng.between(4, 5), has_diagonals: true)
  } else {
    samples.random_board(edit rng, 16)
  }

  position = samples.scattered(edit rng, board, 9)
  if board.is_flat { return }
  for player in Player.all {
    opponent_needs = position.stones_needed(player.opponent()) else Int.max_value()
    analysis = Analysis.of(position, player.opponent())
    threat = analysis.threat else continue
    if most_moves(threat) < opponent_needs {
      expect analysis.defenses == threat.weak_cells()
      expect (analysis.winner == player) == threat.is_firm()
    } else {
      expect analysis.defenses == position.free_cells() and analysis.winner != player
    }

    // Nor is one passed over that a search for that player alone returns.
    found = links.Links.find(position, player).across() else panic("there's a threat")
    if most_moves(found) < opponent_needs {
      expect analysis.defenses.all(cell => found.weak_cells().has(cell))
    }
  }
}

// Black starts on cell 0 or 1024, which share a bit, and then has two bridges. White needs 9
// stones.
test "a third way across doesn't hide what two others prove, though they seem to share a cell" {
  var borders: List<(Int, Int)> = [(0, 1025), (1024, 1028)]
  bridges = [(1025, 1, 1026), (1026, 3, 1029), (1025, 5, 1027), (1027, 7, 1029), (1028, 9, 1026)]
  for (start, cell, end) in bridges {
    borders.extend([(start, cell), (cell, end), (start, cell + 1), (cell + 1, end)])
  }

  borders.extend(List.filled_by(8, step => (11 + step, 12 + step)))
  black = Shores { first: [0, 1024], second: [1029] }
  board = Board.new(1030, borders, black, Shores { first: [11], second: [19] })
  position = samples.with_stones(board, [1025, 1026, 1027, 1028, 1029], [])
  expect Analysis.of(position, :white).defenses.all(cell => cell is 3 | 4)
}

test "with no work, only a finished game has a winner" {
  finished = samples.with_stones(Board.hex(3, 3), [0, 3, 6], [])
  expect Analysis.of(finished, each(Player.all), Limits { work: 0 }).winner == :black

  analysis = Analysis.of(samples.with_stones(Board.hex(5, 5), [12], []), :white, Limits { work: 0 })
  expect analysis.winner is none and analysis.defenses.size == 24
}

test "more work never loses a proof of the analysis, and enough of it finds them all" (seed: u64) {
  var rng = random.new(seed)
  position = samples.small_position(edit rng, 10)
  to_move = each(Player.all)
  var less = Analysis.of(position, to_move, Limits { work: 0 }), work = 1
  while work < 100_000_000 {
    more = Analysis.of(position, to_move, Limits { work })
    if less.winner is not none { expect more.winner == less.winner }
    expect more.defenses.all(cell => less.defenses.has(cell))
    less = more
    work += rng.between(1, work)
  }

  full = Analysis.of(position, to_move)
  expect less.winner == full.winner and less.defenses == full.defenses
}
