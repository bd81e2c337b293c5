// The stones on a board.
import ./board { Board, Cell, Player, Spot, shore_count }

pub type IllegalMove = off_the_map(Int) | taken(Int)

IllegalMove is Shown {
  fn text(self) -> Text {
    match self {
      :off_the_map(cell) => "the map has no cell {cell}"
      :taken(cell) => "cell {cell} is taken"
    }
  }
}

// Copies of a position share its board.
pub type Position { pub readonly board: Frozen<Board>, owners: List<Player?> }
  claim @owners.size == @board.cell_count + shore_count

pub fn Position.new(take board: Board) -> Position {
  var owners = List<Player?>.filled(board.spot_count(), none)
  for player in Player.all {
    (first, second) = board.shores(player)
    owners[first] = player
    owners[second] = player
  }

  Position { board: Frozen.of(board), owners }
}

// Returns none for an empty cell, or a number that isn't on the map.
pub fn Position.owner(self, spot: Int) -> Player? {
  if 0 <= spot < @owners.size { @owners[spot] } else { none }
}

// Says whether a stone may be placed on the cell.
pub fn Position.is_free(self, cell: Int) -> Bool {
  0 <= cell < @board.cell_count and @owner(cell) is none
}

pub fn Position.free_cells(self) -> List<Cell> {
  var cells = List<Cell>()
  for cell in 0..@board.cell_count {
    if @is_free(cell) { cells.push(cell) }
  }

  cells
}

// The players needn't take turns, so any position can be set up.
pub fn Position.place(edit self, player: Player, cell: Int) fails IllegalMove {
  claim fails == not (old self).is_free(cell)
  claim if fails { identical(self, old self) } else { @owner(cell) == player }
  claim every spot: Int { spot == cell or @owner(spot) == (old self).owner(spot) }

  if not 0 <= cell < @board.cell_count { fail IllegalMove.off_the_map(cell) }
  if @owners[cell] is not none { fail IllegalMove.taken(cell) }
  @owners[cell] = player
}

// Says whether a chain of the player's stones already joins their shores.
pub fn Position.has_joined(self, player: Player) -> Bool { @stones_needed(player) == 0 }

// Returns the fewest stones that would join the player's shores, or none if they're cut off.
pub fn Position.stones_needed(self, player: Player) -> Size? {
  (first, second) = @board.shores(player)
  var is_reached = List.filled(@board.spot_count(), false), waiting = Deque<(Spot, Size)>()
  is_reached[first] = true
  waiting.push_back((first, 0))
  while waiting.pop_front() is some((spot, needed)) {
    if spot == second { return needed }
    for next in @board.neighbors(spot) {
      if is_reached[next] { continue }
      is_reached[next] = true
      if @owner(next) == player { waiting.push_front((next, needed)) }
      if @is_free(next) { waiting.push_back((next, needed + 1)) }
    }
  }

  none
}
