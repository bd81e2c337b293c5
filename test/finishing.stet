// Finishes long joined rows by advances, whatever the opponent does in between. That has to keep in
// step with answering an intrusion in every gap, which it wouldn't if advances went over the row.
import random
import tasks
import uncut { Board, Connection, Limits, Links, Position, Shores }
import ./samples { Gap, Row }

table Kind | carrier: Size | count: Size {
  narrow   | 2             | 4_000
  wide     | 6             | 2_000
}

// Any one cell closes a narrow gap. A wide one has two lanes, each a cell and then a bridge.
fn Kind.gap(self) -> Gap {
  match self {
    :narrow => samples.simple_gap(3)
    :wide => Gap {
      width: 6,
      borders: [(0, 1), (1, 2), (1, 3), (2, 7), (3, 7), (0, 4), (4, 5), (4, 6), (5, 7), (6, 7)],
    }
  }
}

// The opponent may intrude anywhere, or just behind each advance.
type Defense = passes | scatters | follows

fn main() {
  for kind in Kind.all {
    for is_flat in [true, false] {
      layout = Row.new(kind.count, kind.gap())
      links = Links.find(position_of(layout, is_flat), :black, Limits { carrier: kind.carrier })
      (upward, downward) = (joined(links, layout.stones), joined(links, layout.stones.reversed()))
      budget = tasks.Limits { cpu: :total(time_to_answer(upward) * 40) }
      Console.print("{kind} gaps, flat: {is_flat}")
      if kind == :narrow {
        tasks.isolated(limits: budget, () => advance_in_order(upward))
      }

      for defense in Defense.all {
        for row in [copy upward, copy downward] {
          tasks.isolated(limits: budget, () => finish(row, defense))
        }
      }
    }
  }
}

fn time_to_answer(take row: Connection) -> Duration {
  start = Clock.monotonic()
  for cell in row.carrier() {
    if row.position.is_free(cell) { _ = row.answer(cell) }
  }

  Clock.monotonic() - start
}

fn advance_in_order(take row: Connection) {
  for at in 0..Kind.narrow.count {
    if row.advance() != 4 * at + 2 { panic("the gaps are filled in order") }
  }

  if row.advance() is not none { panic("no gap is left") }
}

fn finish(take row: Connection, defense: Defense) {
  var rng = random.new(1)
  while row.advance() is some(move) {
    cell = match defense {
      :passes => continue
      :scatters => rng.below(row.position.board.cell_count)
      :follows => move + rng.between(-2, 2)
    }

    if row.position.is_free(cell) { _ = row.answer(cell) }
  }

  if not row.position.has_joined(:black) { panic("the moves end in a chain") }
}

// Joins the gaps between these stones, in that order. Each is found from its lower stone.
fn joined(links: Links, stones: [Int]) -> Connection {
  var row = gap_between(links, stones[0], stones[1])
  for at in 2..stones.size {
    row = row.join(gap_between(links, stones[at - 1], stones[at]))
  }

  row
}

fn gap_between(links: Links, one: Int, other: Int) -> Connection {
  links.between(min(one, other), max(one, other)) else panic("the search finds every gap")
}

// One more cell, on both of White's shores, keeps the map from being flat.
fn position_of(row: Row, is_flat: Bool) -> Position {
  ferry: List<Int> = if is_flat { [] } else { [row.end] }
  white = Shores { first: ferry, second: ferry }
  samples.with_stones(
    Board.new(row.end + ferry.size, row.borders, row.shores, white),
    row.stones,
    [],
  )
}
