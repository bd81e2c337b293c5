// Joins two connections end to end.
part of connection

import bitset { BitSet }
import ./balanced

// If several of these apply, the first is given.
pub type CannotJoin =
  | different_positions
  | different_players
  | wrong_ends
  | not_firm
  | overlap(Cell)  // The lowest cell that's in both carriers.

CannotJoin is Shown {
  fn text(self) -> Text {
    match self {
      :different_positions => "the connections have different maps or stones"
      :different_players => "the connections belong to different players"
      :wrong_ends => "the connections don't have exactly one end in common"
      :not_firm => "a connection isn't firm"
      :overlap(cell) => "both connections rely on cell {cell}"
    }
  }
}

// Makes one firm connection out of two that have exactly one end in common, whichever way round
// they run. It leads from this one's other end to that of `other`, and has both of their carriers.
pub fn Connection.join(self, other: Connection) -> Connection fails CannotJoin {
  if @position != other.position { fail :different_positions }
  if @player != other.player { fail :different_players }
  middle = only_common_end(@link, other.link) else fail :wrong_ends
  if not @is_firm() or not other.is_firm() { fail :not_firm }

  // One intrusion on a cell that both rely on could need two replies.
  (near_cells, far_cells) = (BitSet.of(@carrier()), BitSet.of(other.carrier()))
  if near_cells.list().first_where(cell => far_cells.has(cell)) is some(cell) {
    fail :overlap(cell)
  }

  near = links.view(@link, @link.other_end(middle), near_cells)
  far = links.view(other.link, middle, far_cells)
  of_link(balanced.series(near, far), copy @position, @player)
}

fn only_common_end(a: Link, b: Link) -> Spot? {
  if b.has_end(a.start) and b.has_end(a.end) and a.start != a.end { return none }
  [a.start, a.end].first_where(end => b.has_end(end))
}
