// Joins two connections end to end.
part of connection

import bitset { BitSet }
import ./balanced

// If several of these apply, the first is given.
pub type CannotJoin =
  | different_positions
  | different_players
  | wrong_ends
  | not_firm
  | overlap(Cell)  // The lowest cell that's in both carriers.

CannotJoin is Shown {
  fn text(self) -> Text {
    match self {
      :different_positions => "the connections have different maps or stones"
      :different_players => "the connections belong to different players"
      :wrong_ends => "the connections don't have exactly one end in common"
      :not_firm => "a connection isn't firm"
      :overlap(cell) => "both connections rely on cell {cell}"
    }
  }
}

// Makes one firm connection out of two that have exactly one end in common, whichever way round
// they run. It leads from this one's other end to that of `other`, and has both of their carriers.
pub fn Connection.join(self, other: Connection) -> Connection fails CannotJoin {
  claim succeeds == fit_end_to_end(self, other)
  claim if @position != other.position {
    fails :different_positions
  } else if @player != other.player {
    fails :different_players
  } else if not meet_once(self, other) {
    fails :wrong_ends
  } else if not @has_every_reply() or not other.has_every_reply() {
    fails :not_firm
  } else {
    succeeds or (fails :overlap(cell) and @relies_on(cell) and other.relies_on(cell))
  }

  claim if succeeds {
    identical(result.position, @position)
      and result.player == @player
      and result.has_every_reply()
      and move_count(result) <= move_count(self) + move_count(other)
  }

  claim if succeeds {
    every middle: Spot {
      if meet_at(self, other, middle) {
        @lies_between(result.ends().0, middle) and other.lies_between(middle, result.ends().1)
      }
    }
  }

  claim if succeeds {
    every cell: Int {
      result.relies_on(cell) == (@relies_on(cell) or other.relies_on(cell))
    }
  }

  if @position != other.position { fail :different_positions }
  if @player != other.player { fail :different_players }
  middle = only_common_end(@link, other.link) else fail :wrong_ends
  if not @is_firm() or not other.is_firm() { fail :not_firm }

  // One intrusion on a cell that both rely on could need two replies.
  if first_common_cell(self, other) is some(cell) { fail :overlap(cell) }

  (near, far) = (@link_from(@link.other_end(middle)), other.link_from(middle))
  (link, plain_length) = cut_loops_if_outgrown(
    balanced.series(near, far),
    max(@plain_length, other.plain_length),
    @position,
    @player,
  )

  Connection { position: copy @position, player: @player, link, plain_length }
}

pub spec fn fit_end_to_end(a: Connection, b: Connection) -> Bool {
  a.position == b.position
    and a.player == b.player
    and meet_once(a, b)
    and a.has_every_reply()
    and b.has_every_reply()
    and every cell: Int { not (a.relies_on(cell) and b.relies_on(cell)) }
}

// These are its ends, in either order.
pub spec fn Connection.lies_between(self, one: Spot, other: Spot) -> Bool {
  @ends() == (one, other) or @ends() == (other, one)
}

spec fn meet_once(a: Connection, b: Connection) -> Bool {
  any middle in [a.link.start, a.link.end] {
    every spot: Spot { meet_at(a, b, spot) == (spot == middle) }
  }
}

spec fn meet_at(a: Connection, b: Connection, spot: Spot) -> Bool {
  (spot == a.ends().0 or spot == a.ends().1) and (spot == b.ends().0 or spot == b.ends().1)
}

fn only_common_end(a: Link, b: Link) -> Spot? {
  if b.has_end(a.start) and b.has_end(a.end) and a.start != a.end { return none }
  [a.start, a.end].first_where(end => b.has_end(end))
}

fn first_common_cell(a: Connection, b: Connection) -> Cell? {
  b.carrier().first_where(cell => a.link.carrier.has(cell))
}

// A firm connection's link from one of its ends, with only the empty cells in its carrier.
fn Connection.link_from(self, start: Spot) -> Frozen<Link> {
  proved require @has_every_reply() and @link.has_end(start)

  claim result.start == start and result.end == @link.other_end(start)
  claim stands(result, @position, @player) and links.is_nothing(result.weak)
  claim result.moves <= move_count(self)
  claim every cell: Int { result.carrier.has(cell) == @relies_on(cell) }

  cells = BitSet.of(@carrier())
  links.view(if cells.is_empty() { @finished_link() } else { @link }, start, cells)
}
