// Laws about whole games. This file is only here for its proofs.
import ./analysis { Analysis, is_ahead }
import ./game/board { Player }
import ./game/position as positions { Position }
import ./links/connection as connections { Connection }
import ./search/limits { Limits }
import ./search/links { spans }

pub type Turn = opponent_plays(Int) | player_plays(Int) | player_advances

// Whatever the opponent does, and whatever else the player does, a firm connection has an answer to
// every legal move, and ends as a chain of the player's stones between the same two ends. None of
// these calls hangs or panics, unless a link is nested too deeply for the stack.
pub fn follow_the_replies(edit connection: Connection, turns: [Turn]) {
  require connection.is_firm()
  claim succeeds
  claim terminates
  claim never panics except ["deep recursion"]
  claim connection.continues(old connection) and connection.is_complete()

  for turn in turns {
    // It's firm after every turn, and not just at the end.
    invariant connection.has_every_reply() and connection.continues(old connection)

    match turn {
      :opponent_plays(cell) => if connection.position.is_free(cell) { _ = connection.answer(cell) }
      :player_plays(cell) => if connection.position.is_free(cell) { connection.play(cell) }
      :player_advances => _ = connection.advance()
    }
  }

  loop {
    decreases connection.carrier_size()

    if connection.advance() is none { return }
  }
}

// A player who's told that they win, and makes the supplied moves, joins their shores while the
// other still hasn't. That's so on every map, under any limits, and whatever the other plays.
pub fn winner_wins(position: Position, to_move: Player, limits: Limits, defense: [Int]) -> Bool {
  claim succeeds and result

  analysis = Analysis.of(position, to_move, limits)
  winner = analysis.winner else return true
  var win = (if winner == to_move { analysis.attack } else { analysis.threat }) else return false
  var game = copy position
  if winner == to_move {
    // No move is supplied if the game is already over.
    opening = win.advance() else {
      proof positions.same_stones(game, win.position)
      proof connections.can_finish(win)
      proof positions.only_one_joins(game, winner, 0)
      return game.has_joined(winner) and not game.has_joined(winner.opponent())
    }

    game.place(winner, opening)

    // The opening move doesn't help the opponent, so the winner is still ahead.
    proof positions.one_move(position, game, winner, opening)
    proof positions.same_stones(game, win.position)
  }

  play_out(game, win, defense) == winner
}

// A legal move that's left out of the defenses loses, whatever moves come after it.
pub fn other_moves_lose(position: Position, to_move: Player, limits: Limits, moves: [Int]) -> Bool {
  claim succeeds and result

  analysis = Analysis.of(position, to_move, limits)
  first = moves.first() else return true
  if not position.is_free(first) or analysis.defenses.has(first) { return true }
  threat = analysis.threat else return false
  play_out(position, threat, moves) == to_move.opponent()
}

// Referees a game on a position of its own, and returns who joins first. The connection's opponent
// starts, and passes if their move is illegal or they have none left. The connection may not pass,
// or make an illegal move, and it loses if both players have joined.
fn play_out(take game: Position, take connection: Connection, moves: [Int]) -> Player? {
  proved require spans(connection, game, connection.player)
  proved require is_ahead(connection, moves_next: false) and can_meet(connection, moves)
  claim succeeds and result == (old connection).player
  claim terminates

  (player, opponent) = (connection.player, connection.player.opponent())
  var left = moves
  loop {
    invariant spans(connection, game, player)
    invariant is_ahead(connection, moves_next: false) and can_meet(connection, left)
    decreases connection.carrier_size()

    proof connections.can_finish(connection)
    proof positions.only_one_joins(game, player, connection.carrier_size())
    if game.has_joined(opponent) { return opponent }
    if game.has_joined(player) { return player }

    var reply: Size? = none
    if left.first() is some(move) and game.is_free(move) {
      spec before = game
      game.place(opponent, move)
      proof positions.one_move(before, game, opponent, move)
      reply = connection.answer(move)
    }

    spec between = game
    if reply is none { reply = connection.advance() }

    proof connections.can_finish(connection)
    proof positions.same_stones(game, connection.position)
    cell = reply else return none
    game.place(player, cell)
    proof positions.one_move(between, game, player, cell)
    proof positions.same_stones(game, connection.position)
    left = left[min(1, left.size)..]
  }
}

// The connection is firm, or else the first move is a legal one that it has a reply to.
spec fn can_meet(connection: Connection, moves: [Int]) -> Bool {
  connection.has_every_reply()
    or (moves.first() is some(move)
      and connection.position.is_free(move)
      and not connection.is_weak_at(move))
}
