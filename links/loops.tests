import random { Rng }
import ../game/board { Board }
import ../search/limits { Limits }
import ../search/links as searches { Links }
import ../test/samples
import ./fixtures { found, hex, some_connections }
import ./referee { expected_refusal, make_a_move, play_out }

// The connection between two stones, once its player has filled the board.
fn finished(search: Links, start: Spot, end: Spot) -> Connection {
  var connection = search.between(start, end) else panic("the search finds it")
  for cell in connection.position.free_cells() { connection.play(cell) }
  connection
}

// If loops were only cut after a join, the route would go on from 8 by 12, 13 and 14.
test "a finished connection that's longer than the map loses its loops before it's joined" {
  search = Links.find(samples.with_stones(Board.hex(4, 4), [0, 2, 8, 11], []), :black)
  var held = finished(search, 2, 2)
  for next in [11, 0, 8, 11] { held = held.join(finished(search, held.ends().1, next)) }
  expect held.route() == [2, 5, 8, 9, 6, 10, 11]
}

test "finished chains can be joined to each other over and over" {
  var first = found(hex(), 3, 12), second = found(hex(), 12, 21)
  for cell in [7, 8, 16, 17] {
    first.play(cell)
    second.play(cell)
  }

  for _ in 0..300 { first = replace(edit second, first.join(second)) }
  expect second.route().size == 3 and second.advance() is none
}

fn gaps_in(position: Position) -> Links { Links.find(position, :black, Limits { carrier: 2 }) }

fn gap_from(gaps: Links, stone: Int) -> Connection {
  gaps.between(stone, stone + 4) else panic("it's a gap")
}

// Widens a connection along a row by a gap at each end, and fills the gaps that it had. Each side
// of the result passes over those, and so does its middle.
fn widened(take held: Connection, finds_middle: Bool) -> Connection {
  ((low, high), gaps) = (held.ends(), gaps_in(held.position))
  var left = gap_from(gaps, low - 4).join(held), right = held.join(gap_from(gaps, high))
  for cell in held.carrier() {
    held.play(cell)
    left.play(cell)
    right.play(cell)
  }

  if finds_middle {
    held = gaps_in(held.position).between(low, high) else panic("it's a chain")
  }

  left.join(held).join(right)
}

test "a connection is widened to the end of a long row, with a new middle each time" {
  set_time_limit(120s)
  var held = gap_from(gaps_in(samples.row_of_gaps(120, width: 3)), 240)
  for _ in 0..53 { held = widened(held, finds_middle: true) }
  expect held.is_firm() and held.ends() == (28, 456) and held.carrier() == [29, 30, 453, 454]
  for _ in 53..59 { held = widened(held, finds_middle: true) }
  expect held.is_firm() and held.ends() == (4, 480) and held.carrier() == [5, 6, 477, 478]
  expect held.route().size == 239
  expect held.answer(5) == 6
  expect held.advance() is 477 | 478
  expect held.advance() is none
}

test "a connection is widened to the end of a long row, with itself as the middle" {
  set_time_limit(60s)
  var held = gap_from(gaps_in(samples.row_of_gaps(60, width: 3)), 120)
  for _ in 0..29 { held = widened(held, finds_middle: false) }
  expect held.is_firm() and held.ends() == (4, 240) and held.carrier() == [5, 6, 237, 238]
  expect held.route().size == 119
  expect held.advance() is 5 | 6
  expect held.advance() is 237 | 238
  expect held.advance() is none
}

// The gaps of a row, most of which are filled.
fn gaps_to_wander(edit rng: Rng) -> List<Connection> {
  gaps = gaps_in(samples.row_of_gaps(12, width: 3))
  var all = List.filled_by(12, at => gap_from(gaps, 4 * at))
  for cell in all.filter(_ => rng.chance(0.7)).flat_map(gap => gap.carrier()) {
    for edit gap in all { gap.play(cell) }
  }

  all
}

// A call takes time in step with the touches and keys on one way through the link. Each join here
// builds on the latest ones, so anything that a join lets pile up would soon pass any bound.
test "no run of joins makes a connection longer than its map accounts for" (seed: u64) {
  var rng = random.new(seed)
  found = if rng.chance(0.5) {
    gaps_to_wander(edit rng)
  } else {
    some_connections(edit rng, samples.small_position(edit rng, 9))
  }

  var all = copy found
  for _ in 0..300 {
    if rng.chance(0.02) { make_a_move(edit rng, edit all) }
    latest = all[all.size - 1 - rng.below(min(3, all.size))]
    partners = all.filter(other => expected_refusal(latest, other) is none)
    partner = rng.choice(partners) else continue
    joined = latest.join(partner)
    most = 12 * joined.position.board.spot_count()
    expect joined.link.length <= most and joined.link.moves <= most
    expect joined.carrier() == (latest.carrier() + partner.carrier()).sorted()
    if rng.chance(0.1) { play_out(edit rng, joined) }
    all.push(joined)
    if all.size > found.size + 10 { _ = all.remove(found.size) }
  }
}
