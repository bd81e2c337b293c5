// Plays connections out, and says what they should do, from what a caller can see.
import random { Rng }
import ../game/board { Cell, Spot }
import ./connection { CannotJoin, Connection }

pub fn expected_refusal(a: Connection, b: Connection) -> CannotJoin? {
  if a.position != b.position { return :different_positions }
  if a.player != b.player { return :different_players }
  if common_ends(a, b).size != 1 { return :wrong_ends }
  if a.weak_cells() + b.weak_cells() != [] { return :not_firm }
  :overlap(try a.carrier().filter(cell => b.carrier().has(cell)).min())
}

pub fn common_ends(a: Connection, b: Connection) -> List<Spot> {
  Set.of([a.ends().0, a.ends().1]).intersection(Set.of([b.ends().0, b.ends().1])).keys()
}

// Makes one move on a connection, and tells the others of it. Those that can't follow are left in
// another position.
pub fn make_a_move(edit rng: Rng, edit all: [Connection]) {
  var leader = copy all[rng.below(all.size)]
  cell = rng.choice(leader.position.free_cells()) else return
  is_intrusion = rng.chance(0.4) and not leader.weak_cells().has(cell)
  own: Cell? = if is_intrusion { leader.answer(cell) } else { cell }
  for edit connection in all {
    if connection.player != leader.player { continue }
    if is_intrusion {
      _ = connection.answer(cell) catch _ { continue }
    }

    if own is some(move) and connection.position.is_free(move) { connection.play(move) }
  }
}

// On a flat map, a firm connection's move is the first empty cell on its route.
pub fn checked_advance(edit connection: Connection) -> Cell? {
  first_empty = connection.route().first_where(spot => connection.position.is_free(spot))
  move = connection.advance()
  if connection.position.board.is_flat { expect move == first_empty }
  move
}

// Plays at random until the connection is a chain.
pub fn play_out(edit rng: Rng, take connection: Connection) {
  (start, end) = connection.ends()
  while rng.choice(connection.position.free_cells()) is some(cell) {
    match rng.below(7) {
      0 => connection.play(cell)
      1 | 2 => if checked_advance(edit connection) is none { break }
      else => _ = connection.answer(cell)
    }
  }

  (route, position) = (connection.route(), connection.position)
  expect route.first() == start and route.last() == end and Set.of(route).size == route.size
  expect route.all(spot => position.owner(spot) == connection.player)
  for at in 1..route.size { expect position.board.touches(route[at - 1], route[at]) }
}

// Tries every series of intrusions, and says whether the replies always complete the chain.
pub fn survives_every_attack(connection: Connection) -> Bool {
  targets = connection.carrier()
  if targets.is_empty() { return connection.position.has_joined(connection.player) }
  for cell in targets {
    if connection.weak_cells().has(cell) { continue }
    var next = copy connection
    _ = next.answer(cell)
    if not survives_every_attack(next) { return false }
  }

  true
}
