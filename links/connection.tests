import random { Rng }
import ../game/board { Board, Shores }
import ../search/limits { Limits }
import ../search/links as searches { Links }
import ../test/samples { no_shores }

// Black's shores on Hex 5 by 5.
const top = 25
const bottom = 27

fn hex(black: [Int] = [3, 12, 21], white: [Int] = []) -> Position {
  samples.with_stones(Board.hex(5, 5), black, white)
}

fn found(position: Position, start: Spot, end: Spot) -> Connection {
  player = position.owner(start) else panic("an end is a stone or a shore")
  Links.find(position, player).between(start, end) else panic("the search finds it")
}

test "two bridges are joined into one connection, and are left as they were" {
  (first, second) = (found(hex(), 3, 12), found(hex(), 12, 21))
  var joined = first.join(second)
  expect joined.ends() == (3, 21) and joined.is_firm() and joined.carrier() == [7, 8, 16, 17]
  expect joined.answer(7) == 8
  expect joined.answer(17) == 16
  expect joined.advance() is none
  expect joined.route() == [3, 8, 12, 16, 21]
  expect first.carrier() == [7, 8] and first.position == hex()
  expect second.carrier() == [16, 17] and second.position == hex()
}

test "each may run either way round, and the one that's given first has the start" {
  one = each(found(hex(), 3, 12), found(hex(), 12, 3))
  other = each(found(hex(), 12, 21), found(hex(), 21, 12))
  expect one.join(other).ends() == (3, 21) and one.join(other).carrier() == [7, 8, 16, 17]
  var back = other.join(one)
  expect back.ends() == (21, 3) and back.carrier() == [7, 8, 16, 17] and back.route()[0] == 21
  expect back.advance() is 16 | 17
}

test "a joined connection can be joined again, from shore to shore" {
  middle = found(hex(), 3, 12).join(found(hex(), 12, 21))
  var across = found(hex(), top, 3).join(middle).join(found(hex(), 21, bottom))
  expect across.ends() == (top, bottom) and across.carrier() == [7, 8, 16, 17]
  for _ in 0..2 { expect across.advance() is not none }
  expect across.position.has_joined(:black)
  expect across.advance() is none
}

test "connections that have followed moves are joined once they have the same stones" {
  var first = found(hex(), 3, 12), second = found(hex(), 12, 21)
  expect first.answer(7) == 8
  expect first.join(second) fails :different_positions
  expect second.answer(7) is none
  second.play(8)
  expect first.join(second).ends() == (3, 21) and first.join(second).carrier() == [16, 17]
}

test "a weak connection is refused until its weak cell is filled" {
  var first = found(hex(white: [16]), 3, 12), second = found(hex(white: [16]), 12, 21)
  expect second.weak_cells() == [17]
  expect first.join(second) fails :not_firm
  expect second.join(first) fails :not_firm
  first.play(17)
  second.play(17)
  expect first.join(second).ends() == (3, 21) and first.join(second).carrier() == [7, 8]
}

test "a pair needs the same player, and exactly one end in common" {
  game = hex(white: [0, 1])
  expect found(game, 3, 12).join(found(game, 21, bottom)) fails :wrong_ends
  expect found(game, top, 3).join(found(game, 3, top)) fails :wrong_ends
  expect found(game, 3, 12).join(found(game, 0, 1)) fails :different_players
}

test "the common end may be a shore" {
  var joined = found(hex([5, 8]), 5, top).join(found(hex([5, 8]), 8, top))
  expect joined.ends() == (5, 8) and joined.carrier() == [0, 1, 3, 4]
  expect joined.answer(4) == 3
}

test "a row of 60 gaps is joined one after another" {
  set_time_limit(120s)
  gaps = Links.find(samples.row_of_gaps(60, width: 3), :black)
  parts = List.filled_by(60, at => gaps.between(4 * at, 4 * at + 4) else panic("it's a gap"))
  expect parts.all(gap => gap.carrier().size == 2)
  var row = copy parts[0]
  for gap in parts[1..] { row = row.join(gap) }
  expect row.ends() == (0, 240) and row.is_firm() and row.carrier().size == 120
  for _ in 0..60 { expect row.advance() is not none }
  expect row.position.has_joined(:black)
  expect row.advance() is none
}

test "bridges that share a cell are refused, until their player fills it" {
  var first = found(hex([3, 6, 12]), 3, 12), second = found(hex([3, 6, 12]), 12, 6)
  expect first.join(second) fails :overlap(7)
  first.play(7)
  second.play(7)
  var joined = first.join(second)
  expect joined.carrier() == [8, 11]
  for cell in [8, 11] { expect joined.answer(cell) is none }
  expect joined.route() == [3, 7, 6]
}

test "another map is refused even with the same stones, and before any other reason" {
  grid = samples.with_stones(samples.grid(5, has_diagonals: true), [3, 12, 21], [0, 1])
  other = each(found(grid, 12, 21), found(grid, 0, 1))
  expect found(hex(white: [0, 1]), 3, 12).join(other) fails :different_positions
}

test "a connection from a stone to itself has one end" {
  (point, bridge) = (found(hex(), 12, 12), found(hex(), 3, 12))
  expect point.join(bridge).ends() == (12, 3) and bridge.join(point).ends() == (3, 12)
  expect point.join(point).route() == [12]
}

// Each stone is a bridge from the last, and one cell from stone 0. Two of the three branches of its
// link use the whole of the last one's, so there are 2^40 ways through the proof.
test "a connection whose branches share their parts is turned round at once" {
  point = Frozen.of(links.touch(0, 0))
  var link = copy point, borders = List<(Int, Int)>()
  for stone in 4..=160 by 4 {
    threats = [(link, stone - 3), (link, stone - 2), (point, stone - 1)].map(((before, key)) => {
      borders.extend([(Int(before.end), key), (key, stone)])
      to_key = Frozen.of(links.series(before, Frozen.of(links.touch(before.end, key))))
      Frozen.of(links.threat(to_key, Frozen.of(links.touch(key, stone))))
    })

    link = Frozen.of(links.parallel(Frozen.of(links.parallel(threats[0], threats[1])), threats[2]))
  }

  stones = List<Int>.filled_by(41, at => 4 * at)
  position = samples.with_stones(Board.new(161, borders, no_shores, no_shores), stones, [])
  var joined = of_link(link, position, :black).join(of_link(point, position, :black))
  expect joined.ends() == (160, 0) and joined.carrier().size == 120
  expect joined.answer(1) == 159
}

test "finished chains can be joined to each other over and over" {
  var first = found(hex(), 3, 12), second = found(hex(), 12, 21)
  for cell in [7, 8, 16, 17] {
    first.play(cell)
    second.play(cell)
  }

  for _ in 0..300 { first = replace(edit second, first.join(second)) }
  expect second.route().size == 3 and second.advance() is none
}

fn gaps_in(position: Position) -> Links { Links.find(position, :black, Limits { carrier: 2 }) }

fn gap_from(gaps: Links, stone: Int) -> Connection {
  gaps.between(stone, stone + 4) else panic("it's a gap")
}

// Widens a connection along a row by a gap at each end, and fills the gaps that it had. Each side
// of the result passes over those, and so does its middle.
fn widened(take held: Connection, finds_middle: Bool) -> Connection {
  ((low, high), gaps) = (held.ends(), gaps_in(held.position))
  var left = gap_from(gaps, low - 4).join(held), right = held.join(gap_from(gaps, high))
  for cell in held.carrier() {
    held.play(cell)
    left.play(cell)
    right.play(cell)
  }

  if finds_middle {
    held = gaps_in(held.position).between(low, high) else panic("it's a chain")
  }

  left.join(held).join(right)
}

test "a connection is widened to the end of a long row, with a new middle each time" {
  set_time_limit(120s)
  var held = gap_from(gaps_in(samples.row_of_gaps(120, width: 3)), 240)
  for _ in 0..53 { held = widened(held, finds_middle: true) }
  expect held.is_firm() and held.ends() == (28, 456) and held.carrier() == [29, 30, 453, 454]
  for _ in 53..59 { held = widened(held, finds_middle: true) }
  expect held.is_firm() and held.ends() == (4, 480) and held.carrier() == [5, 6, 477, 478]
  expect held.route().size == 239
  expect held.answer(5) == 6
  expect held.advance() is 477 | 478
  expect held.advance() is none
}

test "so is one that's its own middle" {
  set_time_limit(60s)
  var held = gap_from(gaps_in(samples.row_of_gaps(60, width: 3)), 120)
  for _ in 0..29 { held = widened(held, finds_middle: false) }
  expect held.is_firm() and held.ends() == (4, 240) and held.carrier() == [5, 6, 237, 238]
  expect held.route().size == 119
  expect held.advance() is 5 | 6
  expect held.advance() is 237 | 238
  expect held.advance() is none
}

// What a join should give, worked out from what a caller can see.
fn expected_refusal(a: Connection, b: Connection) -> CannotJoin? {
  if a.position != b.position { return :different_positions }
  if a.player != b.player { return :different_players }
  if common_ends(a, b).size != 1 { return :wrong_ends }
  if a.weak_cells() + b.weak_cells() != [] { return :not_firm }
  :overlap(try a.carrier().filter(cell => b.carrier().has(cell)).min())
}

fn common_ends(a: Connection, b: Connection) -> List<Spot> {
  Set.of([a.ends().0, a.ends().1]).intersection(Set.of([b.ends().0, b.ends().1])).keys()
}

fn some_connections(edit rng: Rng, position: Position) -> List<Connection> {
  var all = List<Connection>()
  for player in Player.all {
    search = Links.find(position, player)
    spots = List.filled_by(position.board.spot_count(), spot => spot)
    ends = rng.sample(spots.filter(spot => position.owner(spot) == player), 5)
    for start in ends {
      all.extend(ends.filter_map(end => search.between(start, end)))
    }
  }

  all
}

// Makes one move on a connection, and tells the others of it. Those that can't follow are left in
// another position.
fn make_a_move(edit rng: Rng, edit all: [Connection]) {
  var leader = copy all[rng.below(all.size)]
  cell = rng.choice(leader.position.free_cells()) else return
  is_intrusion = rng.chance(0.4) and not leader.weak_cells().has(cell)
  own: Cell? = if is_intrusion { leader.answer(cell) } else { cell }
  for edit connection in all {
    if connection.player != leader.player { continue }
    if is_intrusion {
      _ = connection.answer(cell) catch _ { continue }
    }

    if own is some(move) and connection.position.is_free(move) { connection.play(move) }
  }
}

// On a flat map, a firm connection's move is the first empty cell on its route.
fn checked_advance(edit connection: Connection) -> Cell? {
  first_empty = connection.route().first_where(spot => connection.position.is_free(spot))
  move = connection.advance()
  if connection.position.board.is_flat { expect move == first_empty }
  move
}

// Plays at random until the connection is a chain.
fn play_out(edit rng: Rng, take connection: Connection) {
  (start, end) = connection.ends()
  while rng.choice(connection.position.free_cells()) is some(cell) {
    match rng.below(7) {
      0 => connection.play(cell)
      1 | 2 => if checked_advance(edit connection) is none { break }
      else => _ = connection.answer(cell)
    }
  }

  (route, position) = (connection.route(), connection.position)
  expect route.first() == start and route.last() == end and Set.of(route).size == route.size
  expect route.all(spot => position.owner(spot) == connection.player)
  for at in 1..route.size { expect position.board.touches(route[at - 1], route[at]) }
}

test "any pair is joined or refused by the rules, between moves, and ends as a chain" (seed: u64) {
  var rng = random.new(seed)
  var all = some_connections(edit rng, samples.small_position(edit rng, 9))
  for _ in 0..300 {
    if rng.chance(0.02) { make_a_move(edit rng, edit all) }
    (a, b) = (all[rng.below(all.size)], all[rng.below(all.size)])
    joined = a.join(b) catch reason {
      expect reason == expected_refusal(a, b)
      continue
    }

    expect expected_refusal(a, b) is none
    middle = common_ends(a, b)[0]
    expect joined.ends().0 == a.ends().0 + a.ends().1 - middle
    expect joined.ends().1 == b.ends().0 + b.ends().1 - middle
    expect joined.is_firm() and joined.carrier() == (a.carrier() + b.carrier()).sorted()
    play_out(edit rng, joined)
    all.push(joined)
  }
}

// The gaps of a row, most of which are filled.
fn gaps_to_wander(edit rng: Rng) -> List<Connection> {
  gaps = gaps_in(samples.row_of_gaps(12, width: 3))
  var all = List.filled_by(12, at => gap_from(gaps, 4 * at))
  for cell in all.filter(_ => rng.chance(0.7)).flat_map(gap => gap.carrier()) {
    for edit gap in all { gap.play(cell) }
  }

  all
}

// A call takes time in step with the touches and keys on one way through the link. Each join here
// builds on the latest ones, so anything that a join lets pile up would soon pass any bound.
test "no run of joins makes a connection longer than its map accounts for" (seed: u64) {
  var rng = random.new(seed)
  found = if rng.chance(0.5) {
    gaps_to_wander(edit rng)
  } else {
    some_connections(edit rng, samples.small_position(edit rng, 9))
  }

  var all = copy found
  for _ in 0..300 {
    if rng.chance(0.02) { make_a_move(edit rng, edit all) }
    latest = all[all.size - 1 - rng.below(min(3, all.size))]
    partners = all.filter(other => expected_refusal(latest, other) is none)
    partner = rng.choice(partners) else continue
    joined = latest.join(partner)
    most = 12 * joined.position.board.spot_count()
    expect joined.link.length <= most and joined.link.moves <= most
    expect joined.carrier() == (latest.carrier() + partner.carrier()).sorted()
    if rng.chance(0.1) { play_out(edit rng, joined) }
    all.push(joined)
    if all.size > found.size + 10 { _ = all.remove(found.size) }
  }
}

// Hex has links with many branches, and joins whose routes cut off their loops.
test "advances keep to the route, however intrusions change it" (seed: u64) {
  var rng = random.new(seed)
  position = samples.with_random_stones(edit rng, Position.new(Board.hex(6, 6)), 10, [:black])
  search = Links.find(position, :black, Limits { carrier: 8 })
  stones = List.filled_by(40, spot => spot).filter(spot => position.owner(spot) == :black)
  var held = search.between(stones[0], stones[0]) else panic("a stone is linked to itself")
  for _ in 0..30 {
    next = search.between(held.ends().1, stones[rng.below(stones.size)]) else continue
    held = (if rng.chance(0.7) { held.join(next) } else { next.join(held) }) catch _ { continue }
  }

  for _ in 0..5 { advance_between_intrusions(edit rng, held) }
}

// Each gap has two lanes, which are a cell each, or a cell and then a bridge. The row sometimes
// turns back to an earlier stone, so that its route leaves out the gaps of that loop.
test "they do along a winding row too" (seed: u64) {
  var rng = random.new(seed), borders = List<(Int, Int)>()
  var stones: List<Int> = [0], way: List<Int> = [0]
  for base in 0..30 * 7 by 7 {
    turns_back = way.size > 5 and rng.chance(0.1)
    if turns_back { way.truncate(way.size - 4) } else { way.push(base + 7) }
    (start, end, is_wide) = (stones[stones.size - 1], way[way.size - 1], rng.chance(0.5))
    stones.push(end)
    for key in [base + 1, base + 4] {
      borders.push((start, key))
      if not is_wide { borders.push((key, end)) }
      if is_wide {
        borders.extend([(key, key + 1), (key, key + 2), (key + 1, end), (key + 2, end)])
      }
    }
  }

  board = Board.new(30 * 7 + 1, borders, no_shores, no_shores)
  search =
    Links.find(samples.with_stones(board, Set.of(stones).keys(), []), :black, Limits { carrier: 6 })
  gaps =
    List.filled_by(30, at => search.between(stones[at], stones[at + 1]) else panic("it's a gap"))
  var row = copy gaps[0]
  for gap in gaps[1..] {
    row = if rng.chance(0.8) { row.join(gap) } else { gap.join(row) }
  }

  expect board.is_flat
  advance_between_intrusions(edit rng, row)
}

fn advance_between_intrusions(edit rng: Rng, take connection: Connection) {
  while checked_advance(edit connection) is not none {
    for _ in 0..rng.below(3) {
      if rng.choice(connection.carrier()) is some(cell) { _ = connection.answer(cell) }
    }
  }
}
