// Turns strategies into grades. A grade can only come from strategies that stand after its move.
import ../game/board { Cell, Player }
import ../game/position { Position, place_on_free }
import ../links/link { is_nothing }
import ./strategy { Strategy }

// What a move leads to for the player who makes it, with the best play on both sides.
pub type Grade = win | draw | loss | unknown

pub data GradedMove { cell: Cell, grade: Grade }

// The best strategies that are known after a move: that of the player who made it, and the other's.
data Entry { own: Frozen<Strategy>? = none, other: Frozen<Strategy>? = none }

pub type Sheet { pub readonly position: Position, pub readonly mover: Player, entries: List<Entry> }
  claim @entries.size == @position.board.cell_count
  claim every cell, entry in @entries {
    (if entry.own is some(own) { backs(own, @position, @mover, cell) })
      and if entry.other is some(other) { meets(other, @position, @mover, cell) }
  }

// The mover can follow the strategy once they've played on the cell.
pub spec fn backs(strategy: Strategy, position: Position, mover: Player, cell: Int) -> Bool {
  strategy.player == mover and is_nothing(strategy.weak) and strategy.stands_with(position, cell)
}

// Their opponent can.
pub spec fn meets(strategy: Strategy, position: Position, mover: Player, cell: Int) -> Bool {
  strategy.player == mover.opponent() and strategy.stands(position) and not strategy.weak.has(cell)
}

// There are strategies that would bring about what the grade says.
pub spec fn is_earned(move: GradedMove, position: Position, mover: Player) -> Bool {
  (if move.grade is :win | :draw {
    any own: Strategy {
      backs(own, position, mover, move.cell) and (own.wins or move.grade == :draw)
    }
  })
    and if move.grade is :loss | :draw {
      any other: Strategy {
        meets(other, position, mover, move.cell) and (other.wins or move.grade == :draw)
      }
    }
}

pub fn Sheet.new(take position: Position, mover: Player) -> Sheet {
  Sheet { entries: List.filled(position.board.cell_count, Entry {}), position, mover }
}

pub fn Sheet.grade(self, cell: Cell) -> Grade {
  require cell < @position.board.cell_count
  claim is_earned(GradedMove { cell, grade: result }, @position, @mover)
  claim (result == :loss) == @loses(cell)

  Entry { own, other } = @entries[cell]
  if other?.wins == true { return :loss }
  if own?.wins == true { return :win }
  if own is not none and other is not none { :draw } else { :unknown }
}

pub spec fn Sheet.loses(self, cell: Cell) -> Bool {
  @entries.get(cell) is some(entry) and entry.other is some(other) and other.wins
}

// It's the same sheet, and no move that was known to lose has been forgotten.
pub spec fn Sheet.adds_to(self, earlier: Sheet) -> Bool {
  identical(@position, earlier.position) and @mover == earlier.mover and every cell: Cell {
    if earlier.loses(cell) { @loses(cell) }
  }
}

pub fn Sheet.is_known_not_to_win(self, cell: Cell) -> Bool { @entries[cell].other is not none }

// Enters a strategy against every move that it answers, and not just the one that it was found for.
// The opponent's has to stand as it is, and the mover's has to be firm and lack one stone at most.
pub fn Sheet.enter(edit self, strategy: Frozen<Strategy>) {
  claim @adds_to(old self)
  claim if strategy.player != @mover and strategy.wins {
    every cell in 0..@position.board.cell_count { strategy.weak.has(cell) or @loses(cell) }
  }

  if strategy.player != @mover {
    if not strategy.stands_in(@position) { panic("the opponent's strategy doesn't stand") }
    for cell, edit entry in @entries {
      if not strategy.weak.has(cell) and entry.other?.wins != true { entry.other = strategy }
    }

    return
  }

  lacking = strategy.stones.list().first_where(cell => @position.is_free(cell))
  var next = copy @position
  if lacking is some(cell) { place_on_free(edit next, @mover, cell) }
  if not strategy.stands_in(next) or not strategy.weak.is_empty() {
    panic("the mover's strategy doesn't stand")
  }

  for cell, edit entry in @entries {
    if (lacking else cell) == cell and entry.own?.wins != true { entry.own = strategy }
  }
}
