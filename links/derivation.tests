import ../game/board { Board }
import ../test/samples

// The bridge from cell 0 to cell 4 of a 3 by 3 Hex board, over cells 1 and 3.
const bridge_steps: List<Step> = [
  :touch(0, 1),
  :touch(1, 4),
  :series(0, 1),
  :touch(0, 3),
  :touch(3, 4),
  :series(3, 4),
  :parallel(2, 5),
]

fn checked(steps: [Step], black: [Int], white: [Int], ends: (Spot, Spot) = (0, 4)) -> Connection? {
  check(steps, samples.with_stones(Board.hex(3, 3), black, white), :black, ends)
}

pub fn bridge() -> Connection {
  checked(bridge_steps, [0, 4], []) else panic("it's a bridge")
}

pub fn half_bridge() -> Connection {
  checked(bridge_steps[..3], [0, 4], []) else panic("it's a threat")
}

test "steps that don't fit the position are refused" {
  expect checked(bridge_steps, [0, 4], [3]) is none
  expect checked(bridge_steps, [0], []) is none
  expect checked(bridge_steps, [0, 4, 8], [], (0, 8)) is none
}

test "steps that break a rule are refused" {
  expect checked([], [0, 4], []) is none
  expect checked([:touch(0, 4)], [0, 4], []) is none
  expect checked([:series(0, 0)], [0, 4], []) is none
  expect checked(bridge_steps + [:parallel(2, 0)], [0, 4], []) is none
}

test "a series that uses the same cells twice is refused" {
  // Each of the two bridges from 0 to 4 to 2 needs cell 1.
  other: List<Step> = [
    :touch(4, 1),
    :touch(1, 2),
    :series(7, 8),
    :touch(4, 5),
    :touch(5, 2),
    :series(10, 11),
    :parallel(9, 12),
  ]
  expect checked(bridge_steps + other, [0, 2, 4], [], (4, 2)) is not none
  expect checked(bridge_steps + other + [:series(6, 13)], [0, 2, 4], [], (0, 2)) is none
}
