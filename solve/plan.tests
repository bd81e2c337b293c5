import random
import ../analysis { moves_in_time }
import ../game/board { Board }
import ../search/limits { Limits }
import ../search/links { Probe }
import ../test/samples
import ./referee

fn probed(position: Position, player: Player, to_move: Player) -> Plan? {
  moves_next = player == to_move
  in_time = moves_in_time(position, player, moves_next)
  found = try strategies.of_probe(
    Probe { position, player, limits: Limits {}, in_time },
    moves_next,
  ).found
  if moves_next or found.weak.is_empty() { of_strategy(found, position, to_move) } else { none }
}

test "a plan that rests on a connection wins against every defense" (seed: u64) {
  var rng = random.new(seed)
  (position, to_move) = (samples.small_position(edit rng, 6), each(Player.all))
  plan = probed(position, each(Player.all), to_move) else return
  expect plan.wins and referee.meets_every_defense(plan, position, to_move)
}

test "a plan that rests on a cut plays on until the board is full" {
  position = samples.with_stones(samples.grid(3, has_diagonals: false), [0, 4, 8], [1, 3])
  (cut, to_move) = (strategies.of_cut(position, :black) else panic("it's cut"), each(Player.all))
  expect referee.meets_every_defense(
    of_strategy(Frozen.of(cut), position, to_move),
    position,
    to_move,
  )
}

test "a move that's taken, off the map, out of turn or after the end is refused" {
  var plan = probed(Position.new(Board.hex(2, 2)), :black, :black) else panic("Black wins")
  start = copy plan
  expect plan.tell(each(0, 4)) fails WrongTime.out_of_turn
  expect plan == start

  opening = plan.play()
  opened = copy plan
  expect plan.play() fails WrongTime.out_of_turn
  expect plan.tell(opening) fails IllegalMove.taken(_)
  expect plan.tell(each(-1, 4, 5, Int.max_value())) fails IllegalMove.off_the_map(_)
  expect plan == opened

  plan.tell(3 - opening)
  _ = plan.play()
  ended = copy plan
  expect plan.is_over() and plan.position.has_joined(:black)
  expect plan.tell(plan.position.free_cells()[0]) fails WrongTime.game_over
  expect plan.play() fails WrongTime.game_over
  expect plan == ended
}
