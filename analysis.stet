// Turns both players' connections into a winner and the necessary defenses.
import ./game/board { Cell, Player }
import ./game/position { Position }
import ./links/connection { Connection, move_count }
import ./search/limits { Limits }
import ./search/links { find_both, spans }

pub data Analysis {
  // The player who joins their shores first, whatever the other does. None means that no proof was
  // found, and not that the game is even.
  winner: Player?,

  // The moves that aren't proved to lose. If there's no threat, that's all of them.
  defenses: List<Cell>,

  // The connection from shore to shore of the player to move, and that of their opponent.
  attack: Connection?,
  threat: Connection?,
}

pub fn Analysis.of(position: Position, to_move: Player, limits: Limits = Limits {}) -> Analysis {
  claim if result.attack is some(attack) { spans(attack, position, to_move) }
  claim if result.threat is some(threat) { spans(threat, position, to_move.opponent()) }

  // A win is reported just when a connection can't be cut, and is sure to finish first.
  claim (result.winner == to_move.opponent())
    == (result.threat is some(threat)
      and threat.has_every_reply()
      and is_ahead(threat, moves_next: false))

  claim (result.winner == to_move)
    == (result.winner != to_move.opponent()
      and result.attack is some(attack)
      and is_ahead(attack, moves_next: true))

  // The defenses are the legal moves, less those that the opponent can answer and still be ahead.
  claim every cell: Cell {
    result.defenses.has(cell) == (position.is_free(cell) and not is_answered(result.threat, cell))
  }

  own_moves = moves_in_time(position, to_move, moves_next: true)
  other_moves = moves_in_time(position, to_move.opponent(), moves_next: false)
  (attack, threat) = find_both(position, to_move, limits, (own_moves, other_moves))
  var winner: Player? = none, defenses = position.free_cells()
  if attack is some(found) and finishes_first(found, moves_next: true) { winner = to_move }
  if threat is some(found) and finishes_first(found, moves_next: false) {
    defenses = found.weak_cells()
    if found.is_firm() { winner = found.player }
  }

  Analysis { winner, defenses, attack, threat }
}

spec fn is_answered(threat: Connection?, cell: Cell) -> Bool {
  threat is some(found) and is_ahead(found, moves_next: false) and not found.is_weak_at(cell)
}

// On a flat map there's only room for one chain. On any other it's a race, and the opponent
// mustn't be able to join their shores with the moves that they get before the connection's last.
pub spec fn is_ahead(connection: Connection, moves_next: Bool) -> Bool {
  opponent_moves = max(move_count(connection) - Int(moves_next), 0)
  connection.position.board.is_flat
    or not connection.position.can_join(connection.player.opponent(), opponent_moves)
}

// Says whether a connection that can't be cut is also sure to be complete before the opponent's.
pub fn finishes_first(connection: Connection, moves_next: Bool) -> Bool {
  claim result == is_ahead(connection, moves_next)

  in_time = moves_in_time(connection.position, connection.player, moves_next) else return true
  move_count(connection) <= in_time
}

// How many moves the player can take to finish a connection and still be first. It's negative if
// the opponent has already joined their shores, and none if there's no race.
pub fn moves_in_time(position: Position, player: Player, moves_next: Bool) -> Int? {
  if position.board.is_flat { return none }
  opponent_needs = try position.stones_needed(player.opponent())
  if moves_next and opponent_needs > 0 { opponent_needs } else { opponent_needs - 1 }
}
