// The stones on a board.
import ./board { Board, Cell, Player, Spot, is_path, paths_meet, shore_count }

part proofs/position

pub type IllegalMove = off_the_map(Int) | taken(Int)

IllegalMove is Shown {
  fn text(self) -> Text {
    match self {
      :off_the_map(cell) => "the map has no cell {cell}"
      :taken(cell) => "cell {cell} is taken"
    }
  }
}

// Copies of a position share its board.
pub type Position { pub readonly board: Frozen<Board>, owners: List<Player?> }
  claim @owners.size == @board.cell_count + shore_count
  claim every player: Player {
    @owners[@board.shores(player).0] == player and @owners[@board.shores(player).1] == player
  }

pub fn Position.new(take board: Board) -> Position {
  claim identical(result.board.value, old board)
  claim every cell in 0..result.board.cell_count { result.is_free(cell) }

  var owners = List<Player?>.filled(board.spot_count(), none)
  for player in Player.all {
    (first, second) = board.shores(player)
    owners[first] = player
    owners[second] = player
  }

  Position { board: Frozen.of(board), owners }
}

// Returns none for an empty cell, or a number that isn't on the map.
pub fn Position.owner(self, spot: Int) -> Player? {
  if 0 <= spot < @owners.size { @owners[spot] } else { none }
}

// Says whether a stone may be placed on the cell.
pub fn Position.is_free(self, cell: Int) -> Bool {
  0 <= cell < @board.cell_count and @owner(cell) is none
}

pub fn Position.free_cells(self) -> List<Cell> {
  claim every cell: Cell { result.has(cell) == @is_free(cell) }

  var cells = List<Cell>()
  for cell in 0..@board.cell_count {
    if @is_free(cell) { cells.push(cell) }
  }

  cells
}

pub spec fn Position.room(self) -> Int { @owners.count(owner => owner is none) }

pub spec fn Position.has_no_room(self) -> Bool {
  every cell: Int { not @is_free(cell) }
}

// The players needn't take turns, so any position can be set up.
pub fn Position.place(edit self, player: Player, cell: Int) fails IllegalMove {
  claim fails == not (old self).is_free(cell)
  claim if fails { identical(self, old self) } else { @owner(cell) == player }
  claim every spot: Int { spot == cell or @owner(spot) == (old self).owner(spot) }

  check_free(self, cell)
  @owners[cell] = player
}

// Places a stone that's known to be legal.
pub fn place_on_free(edit position: Position, player: Player, cell: Cell) {
  proved require position.is_free(cell)

  position.owners[cell] = player
}

pub fn check_free(position: Position, cell: Int) fails IllegalMove {
  if not 0 <= cell < position.board.cell_count { fail IllegalMove.off_the_map(cell) }
  if position.owners[cell] is not none { fail IllegalMove.taken(cell) }
}

// It's the earlier position after one legal move.
pub spec fn Position.follows(self, earlier: Position, player: Player, cell: Int) -> Bool {
  identical(@board, earlier.board)
    and earlier.is_free(cell)
    and @owner(cell) == player
    and every spot: Int { spot == cell or @owner(spot) == earlier.owner(spot) }
}

// Says whether a chain of the player's stones already joins their shores.
pub fn Position.has_joined(self, player: Player) -> Bool {
  claim result == @can_join(player, 0)

  @stones_needed(player) == 0
}

// A game is finished once someone has joined, and not when neither can.
pub fn is_finished(position: Position) -> Bool {
  position.has_joined(:black) or position.has_joined(:white)
}

// Returns the fewest stones that would join the player's shores, or none if they're cut off.
pub fn Position.stones_needed(self, player: Player) -> Size? {
  claim every count: Int {
    @can_join(player, count) == (result is some(fewest) and fewest <= count)
  }

  claim terminates

  (first, second) = @board.shores(player)
  var is_reached = List.filled(@board.spot_count(), false), waiting = Deque<(Spot, Size)>()
  is_reached[first] = true
  waiting.push_back((first, 0))
  spec var needs = SpecMap<Int, Int>().with_entry(first, 0)
  spec var least = 0
  proof starts_at_shore(self, player)
  while waiting.pop_front() is some((spot, needed)) {
    invariant @is_searching(player, needs, is_reached, waiting.items(), least)
    invariant @is_waiting_or_left(player, needs, waiting.items(), -1)
    decreases waiting.size + is_reached.count(is_done => not is_done)

    if spot == second {
      proof none_is_shorter(self, player, needs, needed)
      return needed
    }

    spec least = needed
    spec work = waiting.size + is_reached.count(is_done => not is_done)
    for at, next in @board.neighbors(spot) {
      invariant @is_searching(player, needs, is_reached, waiting.items(), needed)
      invariant @is_waiting_or_left(player, needs, waiting.items(), spot)
      invariant needs.get(spot) == needed
      invariant waiting.size + is_reached.count(is_done => not is_done) <= work
      invariant every i in 0..at { @has_tried(player, needs, needed, @board.neighbors(spot)[i]) }

      if is_reached[next] { continue }
      is_reached[next] = true
      if @owner(next) == player { waiting.push_front((next, needed)) }
      if @is_free(next) { waiting.push_back((next, needed + 1)) }
      spec needs = if @is_open(player, next) {
        needs.with_entry(next, needed + Int(@is_free(next)))
      } else {
        needs
      }

      proof goes_on(self, player, spot, needed, next)
    }
  }

  prove every count: Int { not @can_join(player, count) } by {
    none_is_shorter(self, player, needs, count + 1)
  }

  none
}

// A path from a player's first shore, and the stones that they'd place to make it a chain.
pub spec data Way { spots: List<Spot>, stones: List<Int> }

pub spec fn is_way(position: Position, player: Player, way: Way, end: Spot) -> Bool {
  is_path(way.spots, position.board.shores(player).0, end, position.board)
    and every spot in way.spots {
      position.owner(spot) == player or (position.is_free(spot) and way.stones.has(spot))
    }
}

pub spec fn Position.can_reach(self, player: Player, end: Spot, count: Int) -> Bool {
  any way: Way { is_way(self, player, way, end) and way.stones.size <= count }
}

// With at most this many more stones, the player could have a chain from shore to shore.
pub spec fn Position.can_join(self, player: Player, count: Int) -> Bool {
  @can_reach(player, @board.shores(player).1, count)
}
