// Laws about whole games. This file is only here for its proofs.
import ./links/connection { Connection }

pub type Turn = opponent_plays(Int) | player_plays(Int) | player_advances

// Whatever the opponent does, and whatever else the player does, a firm connection has an answer to
// every legal move, and ends as a chain of the player's stones between the same two ends. None of
// these calls hangs or panics, unless a link is nested too deeply for the stack.
pub fn follow_the_replies(edit connection: Connection, turns: [Turn]) {
  require connection.is_firm()
  claim succeeds
  claim terminates
  claim never panics except ["deep recursion"]
  claim connection.continues(old connection) and connection.is_complete()

  for turn in turns {
    invariant connection.is_firm() and connection.continues(old connection)

    match turn {
      :opponent_plays(cell) => if connection.position.is_free(cell) { _ = connection.answer(cell) }
      :player_plays(cell) => if connection.position.is_free(cell) { connection.play(cell) }
      :player_advances => _ = connection.advance()
    }
  }

  loop {
    decreases connection.carrier_size()

    if connection.advance() is none { return }
  }
}
