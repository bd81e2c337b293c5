import ../game/board { Board }
import ../test/samples
import ./connection { NoReply }

// The bridge from cell 0 to cell 4 of a 3 by 3 Hex board, over cells 1 and 3.
const bridge_steps: List<Step> = [
  :touch(0, 1),
  :touch(1, 4),
  :series(0, 1),
  :touch(0, 3),
  :touch(3, 4),
  :series(3, 4),
  :parallel(2, 5),
]

fn checked(steps: [Step], black: [Int], white: [Int], ends: (Spot, Spot) = (0, 4)) -> Connection? {
  check(steps, samples.with_stones(Board.hex(3, 3), black, white), :black, ends)
}

fn bridge() -> Connection {
  checked(bridge_steps, [0, 4], []) else panic("it's a bridge")
}

fn half_bridge() -> Connection {
  checked(bridge_steps[..3], [0, 4], []) else panic("it's a threat")
}

test "steps that don't fit the position are refused" {
  expect checked(bridge_steps, [0, 4], [3]) is none
  expect checked(bridge_steps, [0], []) is none
  expect checked(bridge_steps, [0, 4, 8], [], (0, 8)) is none
}

test "steps that break a rule are refused" {
  expect checked([], [0, 4], []) is none
  expect checked([:touch(0, 4)], [0, 4], []) is none
  expect checked([:series(0, 0)], [0, 4], []) is none
  expect checked(bridge_steps + [:parallel(2, 0)], [0, 4], []) is none
}

test "a series that uses the same cells twice is refused" {
  // Each of the two bridges from 0 to 4 to 2 needs cell 1.
  other: List<Step> = [
    :touch(4, 1),
    :touch(1, 2),
    :series(7, 8),
    :touch(4, 5),
    :touch(5, 2),
    :series(10, 11),
    :parallel(9, 12),
  ]
  expect checked(bridge_steps + other, [0, 2, 4], [], (4, 2)) is not none
  expect checked(bridge_steps + other + [:series(6, 13)], [0, 2, 4], [], (0, 2)) is none
}

test "a bridge ignores a move elsewhere, and answers an intrusion" {
  var link = bridge()
  expect link.is_firm() and link.carrier() == [1, 3]
  expect link.answer(8) is none
  expect link.answer(8) fails :taken(8)
  expect link.answer(9) fails :off_the_map(9)
  expect link.answer(1) == 3
  expect link.advance() is none
  expect link.route() == [0, 3, 4]
}

test "a cell that the player has already taken isn't given as a reply" {
  var link = bridge()
  link.play(3)
  expect link.answer(1) is none
  expect link.route() == [0, 3, 4]
}

test "a move of the player's own choosing adds that stone, and a refused one changes nothing" {
  var link = bridge()
  link.play(8)
  expect link.position == samples.with_stones(Board.hex(3, 3), [0, 4, 8], [])
  expect link.carrier() == [1, 3]
  before = copy link
  expect link.play(8) fails :taken(8)
  expect link.play(-1) fails :off_the_map(-1)
  expect link == before
}

test "a threat has no reply at its key, until its player moves there" {
  var link = half_bridge()
  expect not link.is_firm() and link.weak_cells() == [1]
  expect link.answer(1) fails NoReply { cell: 1 }
  if each(true, false) { link.play(1) } else { expect link.advance() == 1 }
  expect link.is_firm()
}
