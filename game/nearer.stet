// Finds a move that brings a player nearer to joining their shores.
import ./board { Cell, Player, Spot }
import ./position { Position, place_on_free }

// With a stone on this empty cell, the player would need one fewer to join their shores.
pub spec fn brings_nearer(position: Position, player: Player, cell: Int) -> Bool {
  position.is_free(cell) and every after: Position {
    every count: Int {
      if after.follows(position, player, cell) and position.can_join(player, count) {
        after.can_join(player, count - 1)
      }
    }
  }
}

// Returns the lowest such cell, for a player who hasn't joined and isn't cut off. Trying each one
// would take the square of the map, so it looks for one that's on a shortest way, and tries that.
pub fn nearer_cell(position: Position, player: Player) -> Cell {
  claim brings_nearer(position, player, result)
  claim terminates

  needed = position.stones_needed(player) else panic("the player has a way across")
  (first, second) = position.board.shores(player)
  (out, back) = (stones_from(position, player, first), stones_from(position, player, second))

  // Both counts include the cell's own stone.
  on_the_way = position.free_cells()
    .first_where(cell => out[cell] is some(a) and back[cell] is some(b) and a + b - 1 == needed)

  cell = on_the_way else panic("a shortest way has an empty cell")
  var next = copy position
  place_on_free(edit next, player, cell)
  if next.stones_needed(player) != needed - 1 { panic("the cell is on a shortest way") }
  prove every after: Position {
    if after.follows(position, player, cell) { identical(after, next) }
  }

  cell
}

// For each spot, the fewest stones that would join it to the shore, or none if it's cut off.
fn stones_from(position: Position, player: Player, shore: Spot) -> List<Size?> {
  claim terminates

  var counts = List<Size?>.filled(position.board.spot_count(), none)
  var waiting = Deque<(Spot, Size)>()
  counts[shore] = 0
  waiting.push_back((shore, 0))
  while waiting.pop_front() is some((spot, count)) {
    decreases waiting.size + counts.count(known => known is none)

    spec work = waiting.size + counts.count(known => known is none)
    for next in position.board.neighbors(spot) {
      invariant waiting.size + counts.count(known => known is none) <= work

      if counts[next] is not none { continue }
      if position.owner(next) == player {
        counts[next] = count
        waiting.push_front((next, count))
      } else if position.is_free(next) {
        counts[next] = count + 1
        waiting.push_back((next, count + 1))
      }
    }
  }

  counts
}
