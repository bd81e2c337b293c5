// Laws about whole games. This file is only here for its proofs.
import ./analysis { Analysis, is_ahead }
import ./game/board { Cell, Player }
import ./game/position as positions { Position }
import ./links/connection as connections { Connection, fit_end_to_end }
import ./search/limits { Limits }
import ./search/links { spans }
import ./solve/grades { backs, meets }
import ./solve/plan as plans { Plan }
import ./solve/solution { Solution }
import ./solve/strategy as strategies { Strategy }

pub type Turn = opponent_plays(Int) | player_plays(Int) | player_advances

// Whatever the opponent does, and whatever else the player does, a firm connection has an answer to
// every legal move, and ends as a chain of the player's stones between the same two ends. None of
// these calls hangs or panics, unless a link is nested too deeply for the stack.
pub fn follow_the_replies(edit connection: Connection, turns: [Turn]) {
  require connection.is_firm()
  claim succeeds
  claim terminates
  claim never panics except ["deep recursion"]
  claim connection.continues(old connection) and connection.is_complete()

  for turn in turns {
    // It's firm after every turn, and not just at the end.
    invariant connection.has_every_reply() and connection.continues(old connection)

    match turn {
      :opponent_plays(cell) => if connection.position.is_free(cell) { _ = connection.answer(cell) }
      :player_plays(cell) => if connection.position.is_free(cell) { connection.play(cell) }
      :player_advances => _ = connection.advance()
    }
  }

  loop {
    decreases connection.carrier_size()

    if connection.advance() is none { return }
  }
}

// `join` succeeds just when a pair fits end to end. That doesn't depend on which is given first, or
// on which way round one runs.
pub proof fn joins_ignore_direction(a: Connection, turned: Connection, b: Connection) {
  require turned.position == a.position and turned.player == a.player
  require turned.lies_between(a.ends().0, a.ends().1)
  require turned.has_every_reply() == a.has_every_reply()
  require every cell: Int { turned.relies_on(cell) == a.relies_on(cell) }

  claim fit_end_to_end(a, b) == fit_end_to_end(b, a)
  claim fit_end_to_end(a, b) == fit_end_to_end(turned, b)
}

// A player who's told that they win, and makes the supplied moves, joins their shores while the
// other still hasn't. That's so on every map, under any limits, and whatever the other plays.
pub fn winner_wins(position: Position, to_move: Player, limits: Limits, defense: [Int]) -> Bool {
  claim succeeds and result

  analysis = Analysis.of(position, to_move, limits)
  winner = analysis.winner else return true
  var win = (if winner == to_move { analysis.attack } else { analysis.threat }) else return false
  var game = copy position
  if winner == to_move {
    // No move is supplied if the game is already over.
    opening = win.advance() else {
      proof positions.same_stones(game, win.position)
      proof connections.can_finish(win)
      proof positions.only_one_joins(game, winner, 0)
      return game.has_joined(winner) and not game.has_joined(winner.opponent())
    }

    game.place(winner, opening)

    // The opening move doesn't help the opponent, so the winner is still ahead.
    proof positions.one_move(position, game, winner, opening)
    proof positions.same_stones(game, win.position)
  }

  play_out(game, win, defense) == winner
}

// A legal move that's left out of the defenses loses, whatever moves come after it.
pub fn other_moves_lose(position: Position, to_move: Player, limits: Limits, moves: [Int]) -> Bool {
  claim succeeds and result

  analysis = Analysis.of(position, to_move, limits)
  first = moves.first() else return true
  if not position.is_free(first) or analysis.defenses.has(first) { return true }
  threat = analysis.threat else return false
  play_out(position, threat, moves) == to_move.opponent()
}

// Referees a game on a position of its own, and returns who joins first. The connection's opponent
// starts, and passes if their move is illegal or they have none left. The connection may not pass,
// or make an illegal move, and it loses if both players have joined.
fn play_out(take game: Position, take connection: Connection, moves: [Int]) -> Player? {
  proved require spans(connection, game, connection.player)
  proved require is_ahead(connection, moves_next: false) and can_meet(connection, moves)
  claim succeeds and result == (old connection).player
  claim terminates

  (player, opponent) = (connection.player, connection.player.opponent())
  var left = moves
  loop {
    invariant spans(connection, game, player)
    invariant is_ahead(connection, moves_next: false) and can_meet(connection, left)
    decreases connection.carrier_size()

    proof connections.can_finish(connection)
    proof positions.only_one_joins(game, player, connection.carrier_size())
    if game.has_joined(opponent) { return opponent }
    if game.has_joined(player) { return player }

    var reply: Size? = none
    if left.first() is some(move) and game.is_free(move) {
      spec before = game
      game.place(opponent, move)
      proof positions.one_move(before, game, opponent, move)
      reply = connection.answer(move)
    }

    spec between = game
    if reply is none { reply = connection.advance() }

    proof connections.can_finish(connection)
    proof positions.same_stones(game, connection.position)
    cell = reply else return none
    game.place(player, cell)
    proof positions.one_move(between, game, player, cell)
    proof positions.same_stones(game, connection.position)
    left = left[min(1, left.size)..]
  }
}

// The connection is firm, or else the first move is a legal one that it has a reply to.
spec fn can_meet(connection: Connection, moves: [Int]) -> Bool {
  connection.has_every_reply()
    or (moves.first() is some(move)
      and connection.position.is_free(move)
      and not connection.is_weak_at(move))
}

// A player who's told that they win, and follows their plan, joins their shores while the other
// still hasn't. In a draw, whichever player follows their plan doesn't lose. That's so on every
// map, under any limits, and whatever the other plays.
pub fn plans_keep_their_word(
  position: Position,
  to_move: Player,
  limits: Limits,
  player: Player,
  defense: [Int],
) -> Bool {
  claim succeeds and result

  solution = Solution.of(position, to_move, limits)
  if solution.outcome != :win(player) and solution.outcome != :draw { return true }
  plan = solution.plan(player) else return false
  winner = follow(position, to_move, plan, defense)
  winner == player or (winner is none and solution.outcome == :draw)
}

// Each grade has strategies behind it, as `is_earned` says. This is what the mover's comes to:
// after the move they don't lose, and if it's a winning strategy, they win.
pub fn move_is_backed(
  take game: Position,
  mover: Player,
  cell: Cell,
  own: Frozen<Strategy>,
  defense: [Int],
) -> Bool {
  proved require game.is_free(cell) and backs(own, game, mover, cell)
  claim succeeds and result

  game.place(mover, cell)
  winner = follow(game, mover.opponent(), plans.of_strategy(own, game, mover.opponent()), defense)
  winner == mover or (winner is none and not own.wins)
}

// And this is what their opponent's comes to.
pub fn move_is_met(
  take game: Position,
  mover: Player,
  cell: Cell,
  other: Frozen<Strategy>,
  defense: [Int],
) -> Bool {
  proved require game.is_free(cell) and meets(other, game, mover, cell)
  proved require not game.can_join(mover.opponent(), 0)
  claim succeeds and result

  reply = strategies.answer(other, edit game, cell)
  winner = follow(game, mover.opponent(), plans.of_strategy(reply, game, mover.opponent()), defense)
  winner == mover.opponent() or (winner is none and not other.wins)
}

// Referees a game on a position of its own, and returns who joins first, or none if the board fills
// up. The plan loses if both have joined. Its opponent's moves are told to it even if they're
// illegal, and once those run out, the opponent takes the first empty cell.
fn follow(take game: Position, take to_move: Player, take plan: Plan, moves: [Int]) -> Player? {
  proved require plan.starts(game, to_move, plan.player)
  claim succeeds and (result == (old plan).player or (result is none and not (old plan).wins))
  claim terminates

  (player, opponent) = (plan.player, plan.player.opponent())
  var left = moves
  loop {
    invariant plan.starts(game, to_move, player) and plan.wins == (old plan).wins
    decreases (left.size, game.room())

    if game.has_joined(opponent) { return opponent }
    if game.has_joined(player) { return player }
    var cell: Int = game.free_cells().first() else return none
    if to_move == player {
      cell = plan.play()
    } else {
      cell = left.first() else cell
      left = left[min(1, left.size)..]
      plan.tell(cell) catch _ {
        if game.is_free(cell) { return opponent }
        continue
      }
    }

    game.place(to_move, cell)
    to_move = to_move.opponent()
    proof positions.same_stones(game, plan.position)
  }
}
