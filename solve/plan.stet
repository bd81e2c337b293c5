// A strategy that's tied to one game, and keeps track of whose turn it is.
import ../game/board { Cell, Player }
import ../game/nearer { nearer_cell }
import ../game/position { IllegalMove, Position, check_free, place_on_free }
import ../links/link { is_nothing }
import ./strategy as strategies { Strategy }

pub type WrongTime = out_of_turn | game_over

WrongTime is Shown {
  fn text(self) -> Text {
    match self {
      :out_of_turn => "it's the other player's turn"
      :game_over => "the game is over"
    }
  }
}

// A proven way for a player never to lose, and if `wins`, to join their shores first. It has its
// own copy of the position, so call `tell` with each of the opponent's moves, and `play` on its
// turns.
pub type Plan {
  pub readonly position: Position,
  pub readonly to_move: Player,
  pub readonly player: Player,
  pub readonly wins: Bool,
  strategy: Frozen<Strategy>,
}
  claim @strategy.player == @player and (@strategy.wins or not @wins)
  claim can_follow(@strategy, @position, @to_move) or @position.can_join(@player, 0)
  claim strategies.is_safe(@position, @player, @wins)

pub spec fn can_follow(strategy: Strategy, position: Position, to_move: Player) -> Bool {
  strategy.stands(position) and (to_move == strategy.player or is_nothing(strategy.weak))
}

pub fn of_strategy(
  take strategy: Frozen<Strategy>,
  take position: Position,
  to_move: Player,
) -> Plan {
  proved require can_follow(strategy, position, to_move)

  Plan { position, to_move, player: strategy.player, wins: strategy.wins, strategy }
}

// Says whether the player has joined their shores, or the board is full. The opponent never joins.
pub fn Plan.is_over(self) -> Bool {
  claim result == (@position.can_join(@player, 0) or @position.has_no_room())

  @position.has_joined(@player) or @position.free_cells().is_empty()
}

// Places the opponent's stone.
pub fn Plan.tell(edit self, cell: Int) fails WrongTime | IllegalMove {
  claim succeeds == ((old self).is_turn_of(@player.opponent()) and (old @position).is_free(cell))
  claim if fails { identical(self, old self) } else { @follows(old self, cell) }

  @check_turn(@player.opponent())
  check_free(@position, cell)
  @strategy = strategies.answer(@strategy, edit @position, cell)
  @to_move = @player
}

// Places the player's stone, and returns that move.
pub fn Plan.play(edit self) -> Cell fails WrongTime {
  claim succeeds == (old self).is_turn_of(@player)
  claim if fails { identical(self, old self) } else { @follows(old self, result) }

  // A plan for a draw never passes up a move that joins its shores.
  claim if succeeds and not @wins and (old @position).can_join(@player, 1) {
    @position.can_join(@player, 0)
  }

  @check_turn(@player)
  move = if not @wins and @position.stones_needed(@player) == 1 {
    // This ends the game, so it doesn't matter that the strategy had another move.
    last = nearer_cell(@position, @player)
    place_on_free(edit @position, @player, last)
    last
  } else {
    (next, rest) = strategies.advance(@strategy, edit @position)
    @strategy = rest
    next
  }

  @to_move = @player.opponent()
  move
}

fn Plan.check_turn(self, mover: Player) fails WrongTime {
  claim succeeds == @is_turn_of(mover)

  if @is_over() { fail WrongTime.game_over }
  if @to_move != mover { fail WrongTime.out_of_turn }
}

pub spec fn Plan.starts(self, position: Position, to_move: Player, player: Player) -> Bool {
  identical(@position, position) and @to_move == to_move and @player == player
}

pub spec fn Plan.is_turn_of(self, mover: Player) -> Bool {
  @to_move == mover and not @position.can_join(@player, 0) and not @position.has_no_room()
}

// It's the same plan, after the player who was to move has played on the cell.
pub spec fn Plan.follows(self, earlier: Plan, cell: Int) -> Bool {
  @player == earlier.player
    and @wins == earlier.wins
    and @to_move == earlier.to_move.opponent()
    and @position.follows(earlier.position, earlier.to_move, cell)
}
