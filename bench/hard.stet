// Times the maps and limits that are hardest for the search, and panics if one takes too long.
import random { Rng }
import tasks
import uncut { Analysis, Board, Limits, Links, Player, Position, Shores, Solution, grade_moves }
import ../test/samples { map_of, no_shores, row_of_gaps, with_stones }

fn main() {
  many_threats = Limits { threats: 100_000, branches: 64 }
  long_lists = Limits { firm_links: 1000, threats: 1000, branches: 16 }
  expect_soon("a short row with many threats", row_of_gaps(20, 3), :white, many_threats)
  expect_soon("a long row", row_of_gaps(48, 3), :white, Limits {})
  expect_soon("a game of Hex with long lists", hex_game(), :black, long_lists)
  expect_soon("cells that all touch", Position.new(clique(1300)), :black, Limits {})
  if Analysis.of(hex_game(), :black).winner != :black { panic("the default limits find the win") }
  expect_draw_beside_row()

  var rng = random.new(1)
  for shape in Shape.all {
    for round in 0..6 {
      position = drawn_position(edit rng, shape)
      limits = if round == 0 { highest_limits } else { drawn_limits(edit rng) }
      expect_in_step("{shape} {round}", position, Limits { ..limits, work: 30_000_000 })
      expect_solved_in_step("{shape} {round}", position, Limits { ..limits, work: 30_000_000 })
    }
  }
}

// These should take under 5 s. They get twice that, in case the machine is slow.
fn expect_soon(name: Str, position: Position, to_move: Player, limits: Limits) {
  start = Clock.monotonic()
  winner = tasks.isolated(limits: tasks.Limits { cpu: :total(10s) }, () => {
    Analysis.of(position, to_move, limits).winner
  })

  Console.print("{name}: {Clock.monotonic() - start}")
  if winner == :white { panic("White has no win") }
}

// The game is on four cells in a square, but each search for Black's links would spend all the work
// on the row.
fn expect_draw_beside_row() {
  row = samples.Row.new(48, samples.simple_gap(3), start: 4)
  borders = row.borders + [(0, 1), (0, 2), (1, 3), (2, 3)]
  (black, white) =
    (Shores { first: [0, 1], second: [2, 3] }, Shores { first: [0, 2], second: [1, 3] })
  position = with_stones(Board.new(row.end, borders, black, white), row.stones, [])
  limits = Limits { work: 1_000_000_000 }
  if Solution.of(position, :white, limits).outcome != :draw { panic("there's work left for moves") }
}

// There are three searches and three questions, and each may take a nanosecond for each unit of
// work. The rest is for the map, and in case the machine is slow.
fn expect_in_step(name: Str, position: Position, limits: Limits) {
  allowed = 500ms + 6us * (limits.work / 1000) + 5us * size_of(position.board)
  start = Clock.monotonic()
  tasks.isolated(limits: tasks.Limits { cpu: :total(allowed) }, () => {
    _ = Analysis.of(position, :white, limits)
    _ = Links.find(position, :black, limits).across()
  })

  Console.print("{name}: {Clock.monotonic() - start} of {allowed}")
}

// Each call has an analysis, which is two searches and two questions, and then its own work.
fn expect_solved_in_step(name: Str, position: Position, limits: Limits) {
  allowed = 500ms + 5us * (limits.work / 1000) + 10us * size_of(position.board)
  budget = tasks.Limits { cpu: :total(allowed) }
  start = Clock.monotonic()
  _ = tasks.isolated(limits: budget, () => Solution.of(position, :white, limits).move)
  solved = Clock.monotonic()
  _ = tasks.isolated(limits: budget, () => grade_moves(position, :white, limits))
  Console.print(
    "{name}: solved in {solved - start} and graded in {Clock.monotonic() - solved}, of {allowed}"
  )
}

fn size_of(board: Board) -> Size {
  var size = board.spot_count()
  for spot in 0..board.spot_count() { size += board.neighbors(spot).size }
  size
}

const unlimited = Size.max_items()

const highest_limits = Limits {
  firm_links: unlimited,
  threats: unlimited,
  branches: unlimited,
  carrier: unlimited,
  total_links: unlimited,
  joins_at_shores: true,
}

fn drawn_limits(edit rng: Rng) -> Limits {
  Limits {
    firm_links: [1, 8, 1000, unlimited][rng.below(4)],
    threats: [2, 16, 1000, unlimited][rng.below(4)],
    branches: [2, 8, unlimited][rng.below(3)],
    carrier: [8, 96, unlimited][rng.below(3)],
    total_links: unlimited,
    joins_at_shores: rng.chance(0.5),
  }
}

// Each shape makes a different part of the search or the check do most of the work.
type Shape = hex | row | long_row | clique | tangle | star | funnel | islands | tails

fn drawn_position(edit rng: Rng, shape: Shape) -> Position {
  match shape {
    :hex => partly_black(edit rng, Board.hex(12, rng.between(8, 40)))
    :row => row_of_gaps(rng.between(10, 50), rng.between(3, 9))
    :long_row => row_of_gaps(rng.between(200, 600), 2)
    :clique => partly_black(edit rng, clique(rng.between(30, 400)))
    :tangle => {
      count = rng.between(40, 2000)
      borders = List.filled_by(3 * count, _ => (rng.below(count), rng.below(count)))
      partly_black(edit rng, map_of(count, borders, shore_size: 1))
    }
    :star => row_of_gaps(1, rng.between(5_000, 30_000))
    :funnel => {
      borders = List.filled_by(20_000, cell => (cell, 10))
      partly_black(edit rng, map_of(20_000, borders, shore_size: 1))
    }
    :islands => padded(row_of_gaps(rng.between(10, 300), 2), lone_count: 100_000, tail: 0)
    :tails => padded(row_of_gaps(rng.between(2, 6), 3), lone_count: 0, tail: 20_000)
  }
}

// Black gets up to a third of the cells.
fn partly_black(edit rng: Rng, board: Board) -> Position {
  count = rng.below(board.cell_count / 3)
  samples.with_random_stones(edit rng, Position.new(board), count, [:black])
}

// Puts so many lone stones of Black's before the position's cells, and gives each of Black's own
// stones a tail of more. White has no shores.
fn padded(position: Position, lone_count: Size, tail: Size) -> Position {
  board = position.board
  moved = samples.Layout.of(board).renumbered(cell => lone_count + cell)
  var borders = copy moved.borders, stones = List<Int>.filled_by(lone_count, cell => cell)
  var cell_count = lone_count + board.cell_count
  for cell in 0..board.cell_count {
    if position.owner(cell) != :black { continue }
    stones.push(lone_count + cell)
    for added in cell_count..cell_count + tail {
      borders.push((stones[stones.size - 1], added))
      stones.push(added)
    }

    cell_count += tail
  }

  with_stones(Board.new(cell_count, borders, moved.black, no_shores), stones, [])
}

fn hex_game() -> Position {
  black = [20, 30, 40, 50, 59, 60, 71, 72, 82, 84, 86, 92, 98, 99, 103]
  white = [3, 11, 13, 19, 29, 39, 48, 49, 51, 62, 81, 83, 93, 102, 111]
  with_stones(Board.hex(11, 11), black, white)
}

fn clique(count: Size) -> Board { map_of(count, samples.every_pair(count), shore_size: 1) }
