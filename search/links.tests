import random { Rng }
import ../game/board { Board, Shores }
import ../links/referee { survives_every_attack }
import ../test/samples { no_shores }

fn black_links(board: Board, black: [Int], white: [Int]) -> Links {
  Links.find(samples.with_stones(board, black, white), :black)
}

test "a finished chain needs no empty cell" {
  links = black_links(Board.hex(3, 3), [1, 4, 7], [])
  expect links.across()?.carrier() == []
  expect links.between(7, 1)?.route() == [7, 4, 1]
  expect links.between(1, 4)?.route() == [1, 4]
  expect links.between(4, 4)?.route() == [4]
}

test "a chain with one gap is a threat, and a blocked one is nothing" {
  expect black_links(Board.hex(3, 3), [1, 7], [3, 5]).across()?.weak_cells() == [4]
  expect black_links(Board.hex(3, 3), [1, 7], [3, 4, 5]).across() is none
}

test "there's no link to a spot that isn't the player's" {
  expect black_links(Board.hex(3, 3), [1], [2]).between(1, each(-1, 0, 2, 10, 13)) is none
}

test "two stones a bridge apart are linked by two cells" {
  link = black_links(Board.hex(4, 3), [3, 7], []).between(3, 7)
  expect link?.is_firm() == true and link?.carrier() == [4, 6]
}

test "a link between stones may run along their own shore" {
  board = Board.hex(3, 3)
  (top, _) = board.shores(:black)
  expect black_links(board, [0, 2], [1]).between(0, 2)?.route() == [0, top, 2]
}

test "two bridges that share a cell don't make a firm link" {
  // Cells 0 and 2 each bridge to cell 4, but only if each has cell 1.
  board = Board.new(
    6,
    [(0, 3), (3, 4), (0, 1), (1, 4), (2, 1), (2, 5), (5, 4)],
    Shores { first: [0], second: [2] },
    no_shores,
  )

  links = black_links(board, [0, 2, 4], [])
  expect links.between(0, 4)?.carrier() == [1, 3] and links.between(4, 2)?.carrier() == [1, 5]
  expect links.across()?.weak_cells() == [1]
}

// The sizes are those of the edge templates that Hex players know as II, IIIa and IVa.
test "the search finds the known edge templates" {
  (row, size) = each((1, 2), (2, 8), (3, 19))
  board = Board.hex(6, 9)
  (top, _) = board.shores(:black)
  stone = 9 * row + 3
  link = black_links(board, [stone], []).between(stone, top)
  expect link?.is_firm() == true and link?.carrier().size == size
}

test "a tight limit loses a proof" {
  position = samples.with_stones(Board.hex(5, 5), [12], [])
  expect Links.find(position, :black).across()?.is_firm() == true
  expect Links.find(position, :black, Limits { carrier: 3 }).across() is none
  expect Links.find(position, :black, Limits { total_links: 100 }).across() is none
  expect Links.find(position, :black, Limits { work: 10_000 }).across() is none
}

fn random_limits(edit rng: Rng) -> Limits {
  Limits {
    firm_links: rng.between(1, 4),
    threats: rng.between(1, 4),
    branches: rng.between(2, 5),
    carrier: rng.below(12),
    total_links: rng.below(400),
    joins_at_shores: rng.chance(0.5),
    work: if rng.chance(0.5) { Limits {}.work } else { rng.below(50_000) },
  }
}

test "however the lists are trimmed, the replies beat every attack" (seed: u64) {
  var rng = random.new(seed)
  position = samples.small_position(edit rng, 10)
  for player in Player.all {
    found = Links.find(position, player, random_limits(edit rng)).across() else continue
    expect survives_every_attack(found)
  }
}

test "a link between any two stones ends as a chain between them" (seed: u64) {
  var rng = random.new(seed)
  position = samples.small_position(edit rng, 8)
  links = Links.find(position, :white, random_limits(edit rng))
  for start in 0..position.board.spot_count() {
    for end in 0..position.board.spot_count() {
      var link = links.between(start, end) else continue
      if not link.is_firm() { _ = link.advance() }
      while rng.choice(link.carrier()) is some(cell) { _ = link.answer(cell) }
      route = link.route()
      expect route.first() == start and route.last() == end and Set.of(route).size == route.size
      expect route.all(spot => link.position.owner(spot) == :white)
    }
  }
}

test "searching for both players, and only across, returns the same connections" (seed: u64) {
  var rng = random.new(seed)
  position = if rng.chance(0.5) {
    samples.small_position(edit rng, 10)
  } else {
    samples.scattered(edit rng, Board.hex(6, 6), 16)
  }

  limits = random_limits(edit rng)
  (black, white) = find_both(position, :black, limits, (none, none))
  expect black == Links.find(position, :black, limits).across()
  expect white == Links.find(position, :white, limits).across()
}

// Cells 0 to 30 are a binary tree, whose leaves all touch the start of a long chain. The link needs
// every leaf, and its proof follows the chain from each of them.
test "a question can run out of work, but a finished chain needs none" {
  (start, tip) = (31, 10_000)
  borders = List.filled_by(30, cell => (cell + 1, cell / 2))
    + List.filled_by(16, leaf => (15 + leaf, start))
    + List.filled_by(tip - start, step => (start + step, start + step + 1))
  black = Shores { first: [0], second: [tip] }
  board = Board.new(tip + 1, borders, black, no_shores)
  chain = List<Int>.filled_by(tip + 1 - start, step => start + step)
  position = samples.with_stones(board, [0] + chain, [])

  found = Links.find(position, :black)
  hurried = Links.find(position, :black, Limits { work: 10_000_000 })
  expect hurried.findings.best == found.findings.best
  expect hurried.across() is none and found.across()?.is_firm() == true
  expect Links.find(position, :black, Limits { work: 0 }).between(start, tip) is not none
}

test "a probe finds the connection across, and says how much work that takes" (seed: u64) {
  var rng = random.new(seed)
  position = samples.small_position(edit rng, 10)
  probe = Probe { position, player: each(Player.all), limits: Limits {}, in_time: none }
  Attempt { found, spent } = probe.run()
  expect found == Links.find(position, probe.player).across()
  expect Probe { ..probe, limits: Limits { work: spent + 1 } }.run() == Attempt { found, spent }
}

test "a probe that runs out of work reports all of it" {
  position = Position.new(Board.hex(9, 9))
  limits = Limits { work: 50_000 }
  Attempt { found, spent } = Probe { position, player: :black, limits, in_time: none }.run()
  expect found is none and 50_000 <= spent < 60_000
}
