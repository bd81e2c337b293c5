// Turns both players' connections into a winner and the necessary defenses.
import ./game/board { Cell, Player }
import ./game/position { Position }
import ./links/connection { Connection }
import ./search/limits { Limits }
import ./search/links { find_both, spans }

pub data Analysis {
  // The player who joins their shores first, whatever the other does. None means that no proof was
  // found, and not that the game is even.
  winner: Player?,

  // The moves that aren't proved to lose. If there's no threat, that's all of them.
  defenses: List<Cell>,

  // The connection from shore to shore of the player to move, and that of their opponent.
  attack: Connection?,
  threat: Connection?,
}

pub fn Analysis.of(position: Position, to_move: Player, limits: Limits = Limits {}) -> Analysis {
  claim if result.attack is some(attack) { spans(attack, position, to_move) }
  claim if result.threat is some(threat) { spans(threat, position, to_move.opponent()) }

  // A win always comes with the connection that carries it out.
  claim if result.winner == to_move { result.attack is not none }
  claim if result.winner == to_move.opponent() {
    result.threat is some(threat) and threat.is_firm()
  }

  // Every defense is a legal move, and the opponent has a reply to every other.
  claim every cell in result.defenses { position.is_free(cell) }
  claim every cell: Cell {
    if position.is_free(cell) and not result.defenses.has(cell) {
      result.threat is some(threat) and not threat.is_weak_at(cell)
    }
  }

  (attack, threat) = find_both(position, to_move, limits)
  var winner: Player? = none, defenses = position.free_cells()
  if attack is some(found) and finishes_first(found, moves_next: true) { winner = to_move }
  if threat is some(found) and finishes_first(found, moves_next: false) {
    defenses = found.weak_cells()
    if found.is_firm() { winner = found.player }
  }

  Analysis { winner, defenses, attack, threat }
}

// Says whether a connection that can't be cut is also sure to be complete before the opponent's. On
// a flat map there's only room for one. On any other it's a race, in which each of the player's
// moves fills a cell of the carrier.
fn finishes_first(connection: Connection, moves_next: Bool) -> Bool {
  if connection.position.board.is_flat { return true }
  opponent_needs = connection.position.stones_needed(connection.player.opponent()) else return true
  needs = connection.carrier().size
  needs < opponent_needs or (moves_next and needs == opponent_needs and needs > 0)
}
