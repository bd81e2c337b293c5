// Tests answers, advances and plays. Joins are in joining.tests and loops.tests.
import random { Rng }
import ../game/board { Board }
import ../search/limits { Limits }
import ../search/links as searches { Links }
import ../test/samples { no_shores }
import ./derivation { bridge, half_bridge }
import ./referee { checked_advance, survives_every_attack }

test "a bridge ignores a move elsewhere, and answers an intrusion" {
  var link = bridge()
  expect link.is_firm() and link.carrier() == [1, 3]
  expect link.answer(8) is none
  expect link.answer(8) fails :taken(8)
  expect link.answer(9) fails :off_the_map(9)
  expect link.answer(1) == 3
  expect link.advance() is none
  expect link.route() == [0, 3, 4]
}

test "a cell that the player has already taken isn't given as a reply" {
  var link = bridge()
  link.play(3)
  expect link.answer(1) is none
  expect link.route() == [0, 3, 4]
}

test "a move of the player's own choosing adds that stone, and a refused one changes nothing" {
  var link = bridge()
  link.play(8)
  expect link.position == samples.with_stones(Board.hex(3, 3), [0, 4, 8], [])
  expect link.carrier() == [1, 3]
  before = copy link
  expect link.play(8) fails :taken(8)
  expect link.play(-1) fails :off_the_map(-1)
  expect link == before
}

test "a threat has no reply at its key, until its player moves there" {
  var link = half_bridge()
  expect not link.is_firm() and link.weak_cells() == [1]
  expect link.answer(1) fails NoReply { cell: 1 }
  if each(true, false) { link.play(1) } else { expect link.advance() == 1 }
  expect link.is_firm()
}

test "a player who fills the only weak cell has a firm connection" {
  position = samples.with_stones(Board.hex(4, 4), [10], [4])
  var link = Links.find(position, :black).across() else panic("it's a threat")
  var advanced = copy link
  expect link.weak_cells() == [6] and advanced.advance() != 6
  link.play(6)
  expect link.weak_cells() == [] and link.is_firm()
  expect survives_every_attack(link)
}

// Hex has links with many branches, and joins whose routes cut off their loops.
test "advances keep to the route, however intrusions change it" (seed: u64) {
  var rng = random.new(seed)
  position = samples.with_random_stones(edit rng, Position.new(Board.hex(6, 6)), 10, [:black])
  search = Links.find(position, :black, Limits { carrier: 8 })
  stones = List.filled_by(40, spot => spot).filter(spot => position.owner(spot) == :black)
  var held = search.between(stones[0], stones[0]) else panic("a stone is linked to itself")
  for _ in 0..30 {
    next = search.between(held.ends().1, stones[rng.below(stones.size)]) else continue
    held = (if rng.chance(0.7) { held.join(next) } else { next.join(held) }) catch _ { continue }
  }

  for _ in 0..5 { advance_between_intrusions(edit rng, held) }
}

// Each gap has two lanes, which are a cell each, or a cell and then a bridge. The row sometimes
// turns back to an earlier stone, so that its route leaves out the gaps of that loop.
test "advances keep to the route along a winding row" (seed: u64) {
  var rng = random.new(seed), borders = List<(Int, Int)>()
  var stones: List<Int> = [0], way: List<Int> = [0]
  for base in 0..30 * 7 by 7 {
    turns_back = way.size > 5 and rng.chance(0.1)
    if turns_back { way.truncate(way.size - 4) } else { way.push(base + 7) }
    (start, end, is_wide) = (stones[stones.size - 1], way[way.size - 1], rng.chance(0.5))
    stones.push(end)
    for key in [base + 1, base + 4] {
      borders.push((start, key))
      if not is_wide { borders.push((key, end)) }
      if is_wide {
        borders.extend([(key, key + 1), (key, key + 2), (key + 1, end), (key + 2, end)])
      }
    }
  }

  board = Board.new(30 * 7 + 1, borders, no_shores, no_shores)
  search =
    Links.find(samples.with_stones(board, Set.of(stones).keys(), []), :black, Limits { carrier: 6 })
  gaps =
    List.filled_by(30, at => search.between(stones[at], stones[at + 1]) else panic("it's a gap"))
  var row = copy gaps[0]
  for gap in gaps[1..] {
    row = if rng.chance(0.8) { row.join(gap) } else { gap.join(row) }
  }

  expect board.is_flat
  advance_between_intrusions(edit rng, row)
}

fn advance_between_intrusions(edit rng: Rng, take connection: Connection) {
  while checked_advance(edit connection) is not none {
    for _ in 0..rng.below(3) {
      if rng.choice(connection.carrier()) is some(cell) { _ = connection.answer(cell) }
    }
  }
}
