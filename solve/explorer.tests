import random
import ../game/board { Board }
import ../test/samples
import ./model { Model }

test "the attacker gets the strategy just when trying every move finds their win" (seed: u64) {
  var rng = random.new(seed)
  (position, to_move) = (samples.small_position(edit rng, 6), Player.all[rng.below(2)])
  if Player.all.any(player => position.has_joined(player)) { return }
  var slow = Model.new()
  winner = slow.winner(position, to_move)
  for attacker in Player.all {
    limits = Limits { work: each(0, 1_000_000) }
    var explorer = Explorer.new(position, attacker, limits), work = Work.new(1 << 50)
    var answer: Frozen<Strategy>? = none
    while answer is none { answer = explorer.step(position, to_move, edit work) }
    found = answer else panic("it's settled")
    expect (found.player == attacker) == (winner == attacker)
    expect if found.wins { winner == found.player } else { found.player != attacker }
    expect found.stands_in(position) and (found.player == to_move or found.weak.is_empty())
  }
}

// With 8 fills, the draws of the 4 by 4 grid were missed, and solving it took twenty times as long.
test "draws are expected on grids without diagonals, and never in Hex" {
  side = each(3..=8)
  expect is_often_drawn(Position.new(samples.grid(side, has_diagonals: false)))
  expect not is_often_drawn(Position.new(Board.hex(side, side)))
}
