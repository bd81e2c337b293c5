// Shrinks what a strategy relies on, by handing the opponent every empty cell that it can spare.
import bitset { BitSet }
import ../game/board { Cell, Player }
import ../game/position { Position, place_on_free }

// Returns the position with the player's stone on each empty cell that isn't kept.
pub fn concede(position: Position, player: Player, kept: BitSet) -> Position {
  claim identical(result.board, position.board)
  claim every spot: Int {
    if position.is_free(spot) and not kept.has(spot) {
      result.owner(spot) == player
    } else {
      result.owner(spot) == position.owner(spot)
    }
  }

  var worst = copy position
  for cell in 0..position.board.cell_count {
    if position.is_free(cell) and not kept.has(cell) { place_on_free(edit worst, player, cell) }
  }

  worst
}

// Returns empty cells of which the player would need this many, even if they had all the others.
// It's only a proposal, and is no use if they need fewer as it is.
//
// Every way across has a cell at each distance from the first shore, so any `count` of those rings
// will do, and the smallest are taken.
pub fn barriers(position: Position, player: Player, count: Size) -> List<Cell> {
  (first, second) = position.board.shores(player)
  var is_reached = List.filled(position.board.spot_count(), false), rings = List<List<Cell>>()
  var waiting: List<Cell> = [first]
  is_reached[first] = true
  loop {
    var ring = List<Cell>()
    while waiting.pop() is some(spot) {
      for next in position.board.neighbors(spot) {
        if replace(edit is_reached[next], true) { continue }
        if position.owner(next) == player { waiting.push(next) }
        if position.is_free(next) { ring.push(next) }
      }
    }

    if is_reached[second] { break }
    if ring.is_empty() { return [] }  // They're cut off already.
    waiting.extend(ring)
    rings.push(ring)
  }

  rings.sort_by(ring => ring.size)
  rings.first_items(count).flat_map(ring => ring)
}
