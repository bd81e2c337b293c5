import random
import ./test/samples { no_shores }

test "once a game is proved won, its winner beats random intrusions" {
  var rng = random.new(each(1, 2, 3))
  side = each(7, 11, 14)
  var game = Position.new(Board.hex(side, side)), found = Analysis.of(game, :black)
  while found.winner is none {
    game = samples.with_random_stones(edit rng, game, 2 * side)
    found = Analysis.of(game, :black)
  }

  won = (if found.winner == :black { found.attack } else { found.threat }) else panic("it's won")
  for _ in 0..20 {
    var play = copy won
    if play.player == :black { _ = play.advance() }
    while rng.choice(play.carrier()) is some(cell) {
      if play.answer(cell) is none { _ = play.advance() }
    }

    expect play.position.has_joined(play.player)
  }
}

test "a line of bridges across a 19 by 19 board is a win" {
  stones = List.filled_by(9, step => 19 * (1 + 2 * step) + 13 - step)
  found = Analysis.of(samples.with_stones(Board.hex(19, 19), stones, []), :white)
  expect found.winner == :black and found.threat?.carrier().size == 20
}

test "a line of bridges across a 17 by 17 board, whose masks have five words, is a win" {
  stones = [28, 61, 94, 127, 160, 193, 226, 259]
  found = Analysis.of(samples.with_stones(Board.hex(17, 17), stones, []), :white)
  expect found.winner == :black and found.defenses == []
}

// Nearly every two cells of the row have many threats between them, so a long one needs more links
// than the default allows.
fn across_within(row: Position, carrier: Size) -> Connection? {
  Links.find(row, :black, Limits { carrier, total_links: 100_000_000 }).across()
}

test "a connection may use every bit of a mask, up to the carrier limit" {
  set_time_limit(120s)
  count = each(32, 33, 64, 96)
  row = samples.row_of_gaps(count, width: 2)
  expect across_within(row, 2 * count)?.is_firm() == true

  // The threats are one cell smaller, and are still joined in parallel when they're asked for.
  expect across_within(row, 2 * count - 1)?.is_firm() == true
  expect across_within(row, 2 * count - 2) is none
}

// In masks of too few words, cell 0 has the same bit as the first cell that doesn't fit.
test "no two cells share a bit unless over 1,024 are empty" {
  words = each(2..=16)
  empty_count = each(64 * (words - 1) + 1, 64 * words)
  for other in 64..empty_count by 64 {
    black = Shores { first: [0, other], second: [0, other] }
    board = Board.new(empty_count, [], black, no_shores)
    expect Links.find(Position.new(board), :black).across()?.carrier() == [0, other]
  }
}

test "a win is found on a map with more empty cells than a mask has bits" {
  // Black's stone is a bridge from each shore, on a board that's 3 rows by 500 columns.
  found =
    Analysis.of(samples.with_stones(Board.hex(3, 500), [900], []), :white, Limits { carrier: 4 })
  expect found.winner == :black and found.threat?.carrier() == [400, 401, 1399, 1400]
}

test "the first example in README.md gets the answers that it prints" {
  analysis = Analysis.of(samples.with_stones(Board.hex(5, 5), [12], []), to_move: :white)
  expect analysis.winner == :black
  var connection = analysis.threat else panic("a win comes with its connection")
  expect (connection.answer(7) else connection.advance()) == 8
  expect (connection.answer(16) else connection.advance()) == 18
}

test "a caller can solve a position, play it out and grade its moves, as README.md shows" {
  position = Position.new(Board.hex(6, 6))
  solution = Solution.of(position, to_move: :black)
  expect solution.outcome == Outcome.win(:black)
  var plan: Plan = solution.plan(:black) else panic("a win comes with a plan")
  var played = List<Int>()
  while not plan.is_over() {
    if plan.to_move == :black {
      played.push(plan.play())
    } else {
      plan.tell(plan.position.free_cells()[0])
    }
  }

  expect played == [20, 9, 4, 15, 26, 27, 33]
  expect plan.position.has_joined(:black)
  expect plan.play() fails WrongTime.game_over

  moves = grade_moves(Position.new(Board.hex(2, 2)), to_move: :black)
  expect moves.map(move => move.grade) == [Grade.loss, Grade.win, Grade.win, Grade.loss]
}

test "a caller can join connections, and match on and print a refusal" {
  links = Links.find(samples.with_stones(Board.hex(5, 5), [3, 12, 21], []), :black)
  first = links.between(3, 12) else panic("it's a bridge")
  second = links.between(21, 12) else panic("it's a bridge")
  expect first.join(second).ends() == (3, 21)
  expect first.join(first) fails CannotJoin.wrong_ends
  expect "{CannotJoin.wrong_ends}" == "the connections don't have exactly one end in common"
  expect "{CannotJoin.overlap(7)}" == "both connections rely on cell 7"
}

fn found(links: Links, start: Int, end: Int) -> Connection {
  links.between(start, end) else panic("the search finds it")
}

test "a joined connection that has advanced can be joined again, from its far end" {
  gaps = Links.find(samples.row_of_gaps(3, width: 3), :black, Limits { carrier: 2 })
  var advanced = found(gaps, 0, 4).join(found(gaps, 4, 8)), last = found(gaps, 8, 12)
  expect advanced.advance() == 2
  last.play(2)

  var row = last.join(advanced)
  expect row.carrier() == [1, 5, 6, 9, 10] and row.route() == [12, 10, 8, 6, 4, 2, 0]
  expect row.advance() == 10
  expect row.answer(6) == 5
  expect row.advance() is none
}

test "a firm connection from shore to shore may still lose a race" {
  borders = [(0, 1), (0, 2), (1, 3), (2, 3), (3, 4), (3, 5), (4, 6), (5, 6)]
  (black, white) = (Shores { first: [0], second: [6] }, Shores { first: [7], second: [7] })
  position = samples.with_stones(Board.new(8, borders, black, white), [0, 3, 6], [])
  ((first, second), links) = (position.board.shores(:black), Links.find(position, :black))
  var across = found(links, first, 3).join(found(links, 3, second))
  expect across.is_firm() and across.carrier() == [1, 2, 4, 5]
  expect across.answer(7) is none
  expect Analysis.of(position, :white).winner == :white

  (analysis, solution) = (Analysis.of(position, :black), Solution.of(position, :black))
  expect analysis.winner is none and analysis.defenses == [7]
  expect solution.outcome == :win(:black) and solution.move == 7
}

test "a group that's chained to a shore is the middle of a series only if a shore may be" {
  var position = samples.with_stones(Board.hex(9, 9), [13, 22, 31, 33, 40, 47], [])
  unchained = found(Links.find(position, :black), 47, 33)

  position.place(:black, 4)
  links = Links.find(position, :black)
  expect links.between(47, 33) is none

  at_shores = found(Links.find(position, :black, Limits { joins_at_shores: true }), 47, 33)
  joined = found(links, 47, 40).join(found(links, 40, 33))
  for bridges in [unchained, at_shores, joined] {
    expect bridges.is_firm() and bridges.carrier() == [32, 39, 41, 48]
  }
}

// Whoever takes cell 4 joins their shores.
fn open_center() -> Position { samples.with_stones(Board.hex(3, 3), [1, 7], [3, 5]) }

test "with more borders than total_links, the analysis misses a win in one that a solve finds" {
  limits = Limits { total_links: 0 }
  expect Analysis.of(open_center(), :black, limits).winner is none

  solution = Solution.of(open_center(), :black, limits)
  expect solution.outcome == :win(:black) and solution.move == 4
  expect grade_moves(open_center(), :black, limits).map(move => (move.cell, move.grade))
    == [(0, :loss), (2, :loss), (4, :win), (6, :loss), (8, :loss)]
}

test "the analysis misses two winning cells that share a bit, and a solve finds the win" {
  black = Shores { first: [0, 1024], second: [0, 1024] }
  position = Position.new(Board.new(1025, [], black, no_shores))
  (analysis, solution) = (Analysis.of(position, :white), Solution.of(position, :white))
  expect analysis.winner is none and analysis.defenses == [0]
  expect solution.outcome == :win(:black) and solution.move == 0
}

fn refusal_of<E: Shown>(call: fn() fails E) -> Text {
  call() catch reason { return "{reason}" }
  "it wasn't refused"
}

test "a refused map, stone, intrusion or turn prints its reason" {
  expect refusal_of(() => { _ = Board.new(2, [(0, 2)], no_shores, no_shores) })
    == "the map has no cell 2"

  var position = open_center()
  expect refusal_of(() => position.place(:black, 9)) == "the map has no cell 9"
  expect refusal_of(() => position.place(:black, 1)) == "cell 1 is taken"

  var across = Links.find(position, :black).across() else panic("it's a threat")
  expect refusal_of(() => { _ = across.answer(4) }) == "the connection has no reply to cell 4"

  var plan = Solution.of(position, :black).plan(:black) else panic("a win comes with a plan")
  expect refusal_of(() => plan.tell(0)) == "it's the other player's turn"
  expect plan.play() == 4
  expect refusal_of(() => { _ = plan.play() }) == "the game is over"
}
