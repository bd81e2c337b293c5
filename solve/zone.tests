import random
import ../game/board { Board }
import ../test/samples

test "the barriers of an empty board are whole rows" {
  expect barriers(Position.new(Board.hex(3, 2)), :black, 2).sorted() == [0, 1, 2, 3]
}

test "the narrowest barrier is chosen" {
  expect barriers(samples.with_stones(Board.hex(3, 3), [], [3, 5]), :black, 1) == [4]
}

test "a player who's given every cell but the barriers still needs that many" (seed: u64) {
  var rng = random.new(seed)
  (position, player) = (samples.small_position(edit rng, 9), each(Player.all))
  needed = position.stones_needed(player)
  for count in 0..=(needed else 3) {
    worst = concede(position, player, BitSet.of(barriers(position, player, count)))
    expect worst.stones_needed(player) == if needed is none { none } else { count }
  }
}
