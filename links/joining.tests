import random
import ../game/board { Board }
import ../search/links as searches { Links }
import ../test/samples { no_shores }
import ./fixtures { found, hex, some_connections }
import ./referee { common_ends, expected_refusal, make_a_move, play_out }

// Black's shores on Hex 5 by 5.
const top = 25
const bottom = 27

test "two bridges are joined into one connection, and are left as they were" {
  (first, second) = (found(hex(), 3, 12), found(hex(), 12, 21))
  var joined = first.join(second)
  expect joined.ends() == (3, 21) and joined.is_firm() and joined.carrier() == [7, 8, 16, 17]
  expect joined.answer(7) == 8
  expect joined.answer(17) == 16
  expect joined.advance() is none
  expect joined.route() == [3, 8, 12, 16, 21]
  expect first.carrier() == [7, 8] and first.position == hex()
  expect second.carrier() == [16, 17] and second.position == hex()
}

test "a join takes connections either way round, and starts with the first" {
  one = each(found(hex(), 3, 12), found(hex(), 12, 3))
  other = each(found(hex(), 12, 21), found(hex(), 21, 12))
  expect one.join(other).ends() == (3, 21) and one.join(other).carrier() == [7, 8, 16, 17]
  var back = other.join(one)
  expect back.ends() == (21, 3) and back.carrier() == [7, 8, 16, 17] and back.route()[0] == 21
  expect back.advance() is 16 | 17
}

test "a joined connection can be joined again, from shore to shore" {
  middle = found(hex(), 3, 12).join(found(hex(), 12, 21))
  var across = found(hex(), top, 3).join(middle).join(found(hex(), 21, bottom))
  expect across.ends() == (top, bottom) and across.carrier() == [7, 8, 16, 17]
  for _ in 0..2 { expect across.advance() is not none }
  expect across.position.has_joined(:black)
  expect across.advance() is none
}

test "connections that have followed moves are joined once they have the same stones" {
  var first = found(hex(), 3, 12), second = found(hex(), 12, 21)
  expect first.answer(7) == 8
  expect first.join(second) fails :different_positions
  expect second.answer(7) is none
  second.play(8)
  expect first.join(second).ends() == (3, 21) and first.join(second).carrier() == [16, 17]
}

test "a weak connection is refused until its weak cell is filled" {
  var first = found(hex(white: [16]), 3, 12), second = found(hex(white: [16]), 12, 21)
  expect second.weak_cells() == [17]
  expect first.join(second) fails :not_firm
  expect second.join(first) fails :not_firm
  first.play(17)
  second.play(17)
  expect first.join(second).ends() == (3, 21) and first.join(second).carrier() == [7, 8]
}

test "a join needs the same player, and exactly one end in common" {
  game = hex(white: [0, 1])
  expect found(game, 3, 12).join(found(game, 21, bottom)) fails :wrong_ends
  expect found(game, top, 3).join(found(game, 3, top)) fails :wrong_ends
  expect found(game, 3, 12).join(found(game, 0, 1)) fails :different_players
}

test "the common end of a join may be a shore" {
  var joined = found(hex([5, 8]), 5, top).join(found(hex([5, 8]), 8, top))
  expect joined.ends() == (5, 8) and joined.carrier() == [0, 1, 3, 4]
  expect joined.answer(4) == 3
}

test "a row of 60 gaps is joined one after another" {
  set_time_limit(120s)
  gaps = Links.find(samples.row_of_gaps(60, width: 3), :black)
  parts = List.filled_by(60, at => gaps.between(4 * at, 4 * at + 4) else panic("it's a gap"))
  expect parts.all(gap => gap.carrier().size == 2)
  var row = copy parts[0]
  for gap in parts[1..] { row = row.join(gap) }
  expect row.ends() == (0, 240) and row.is_firm() and row.carrier().size == 120
  for _ in 0..60 { expect row.advance() is not none }
  expect row.position.has_joined(:black)
  expect row.advance() is none
}

test "bridges that share a cell are refused, until their player fills it" {
  var first = found(hex([3, 6, 12]), 3, 12), second = found(hex([3, 6, 12]), 12, 6)
  expect first.join(second) fails :overlap(7)
  first.play(7)
  second.play(7)
  var joined = first.join(second)
  expect joined.carrier() == [8, 11]
  for cell in [8, 11] { expect joined.answer(cell) is none }
  expect joined.route() == [3, 7, 6]
}

test "a join refuses another map even with the same stones, and before any other reason" {
  grid = samples.with_stones(samples.grid(5, has_diagonals: true), [3, 12, 21], [0, 1])
  other = each(found(grid, 12, 21), found(grid, 0, 1))
  expect found(hex(white: [0, 1]), 3, 12).join(other) fails :different_positions
}

test "a connection from a stone to itself has one end" {
  (point, bridge) = (found(hex(), 12, 12), found(hex(), 3, 12))
  expect point.join(bridge).ends() == (12, 3) and bridge.join(point).ends() == (3, 12)
  expect point.join(point).route() == [12]
}

// Each stone is a bridge from the last, and one cell from stone 0. Two of the three branches of its
// link use the whole of the last one's, so there are 2^40 ways through the proof.
test "a connection whose branches share their parts is turned round at once" {
  point = Frozen.of(links.touch(0, 0))
  var link = copy point, borders = List<(Int, Int)>()
  for stone in 4..=160 by 4 {
    threats = [(link, stone - 3), (link, stone - 2), (point, stone - 1)].map(((before, key)) => {
      borders.extend([(Int(before.end), key), (key, stone)])
      to_key = Frozen.of(links.series(before, Frozen.of(links.touch(before.end, key))))
      Frozen.of(links.threat(to_key, Frozen.of(links.touch(key, stone))))
    })

    link = Frozen.of(links.parallel(Frozen.of(links.parallel(threats[0], threats[1])), threats[2]))
  }

  stones = List<Int>.filled_by(41, at => 4 * at)
  position = samples.with_stones(Board.new(161, borders, no_shores, no_shores), stones, [])
  var joined = of_link(link, position, :black).join(of_link(point, position, :black))
  expect joined.ends() == (160, 0) and joined.carrier().size == 120
  expect joined.answer(1) == 159
}

test "any pair is joined or refused by the rules, between moves, and ends as a chain" (seed: u64) {
  var rng = random.new(seed)
  var all = some_connections(edit rng, samples.small_position(edit rng, 9))
  for _ in 0..300 {
    if rng.chance(0.02) { make_a_move(edit rng, edit all) }
    (a, b) = (all[rng.below(all.size)], all[rng.below(all.size)])
    joined = a.join(b) catch reason {
      expect reason == expected_refusal(a, b)
      continue
    }

    expect expected_refusal(a, b) is none
    middle = common_ends(a, b)[0]
    expect joined.ends().0 == a.ends().0 + a.ends().1 - middle
    expect joined.ends().1 == b.ends().0 + b.ends().1 - middle
    expect joined.is_firm() and joined.carrier() == (a.carrier() + b.carrier()).sorted()
    play_out(edit rng, joined)
    all.push(joined)
  }
}
