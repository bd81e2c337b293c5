// Finishes long joined rows by advances, whatever the opponent does in between. That has to keep in
// step with answering an intrusion in every gap, which it wouldn't if advances went over the row.
import random
import tasks
import uncut { Board, Connection, Limits, Links, Position, Shores }

// Any one cell closes a narrow gap. A wide one has two lanes, each a cell and then a bridge.
table Gap | width: Size | carrier: Size | count: Size {
  narrow  | 3           | 2             | 4_000
  wide    | 6           | 6             | 2_000
}

// The opponent may intrude anywhere, or just behind each advance.
type Defense = passes | scatters | follows

fn main() {
  for gap in Gap.all {
    for is_flat in [true, false] {
      links = Links.find(row_of_gaps(gap, is_flat), :black, Limits { carrier: gap.carrier })
      stones = List.filled_by(gap.count, at => at * (gap.width + 1))
      (upward, downward) = (joined(links, gap, stones), joined(links, gap, stones.reversed()))
      budget = tasks.Limits { cpu: :total(time_to_answer(upward) * 40) }
      Console.print("{gap} gaps, flat: {is_flat}")
      if gap == :narrow {
        tasks.isolated(limits: budget, () => advance_in_order(upward))
      }

      for defense in Defense.all {
        for row in [copy upward, copy downward] {
          tasks.isolated(limits: budget, () => finish(row, defense))
        }
      }
    }
  }
}

fn time_to_answer(take row: Connection) -> Duration {
  start = Clock.monotonic()
  for cell in row.carrier() {
    if row.position.is_free(cell) { _ = row.answer(cell) }
  }

  Clock.monotonic() - start
}

fn advance_in_order(take row: Connection) {
  for at in 0..Gap.narrow.count {
    if row.advance() != 4 * at + 2 { panic("the gaps are filled in order") }
  }

  if row.advance() is not none { panic("no gap is left") }
}

fn finish(take row: Connection, defense: Defense) {
  var rng = random.new(1)
  while row.advance() is some(move) {
    cell = match defense {
      :passes => continue
      :scatters => rng.below(row.position.board.cell_count)
      :follows => move + rng.between(-2, 2)
    }

    if row.position.is_free(cell) { _ = row.answer(cell) }
  }

  if not row.position.has_joined(:black) { panic("the moves end in a chain") }
}

// Joins the gaps that start at these stones, in that order.
fn joined(links: Links, gap: Gap, stones: [Int]) -> Connection {
  var row = gap_from(links, gap, stones[0])
  for stone in stones[1..] { row = row.join(gap_from(links, gap, stone)) }
  row
}

fn gap_from(links: Links, gap: Gap, stone: Int) -> Connection {
  links.between(stone, stone + gap.width + 1) else panic("the search finds every gap")
}

// One more cell, on both of White's shores, keeps the map from being flat.
fn row_of_gaps(gap: Gap, is_flat: Bool) -> Position {
  (step, last) = (gap.width + 1, gap.count * (gap.width + 1))
  within: List<(Int, Int)> = match gap {
    :narrow => [(0, 1), (0, 2), (0, 3), (1, 4), (2, 4), (3, 4)]
    :wide => [(0, 1), (1, 2), (1, 3), (2, 7), (3, 7), (0, 4), (4, 5), (4, 6), (5, 7), (6, 7)]
  }

  var borders = List<(Int, Int)>()
  for stone in 0..last by step {
    borders.extend(within.map(((a, b)) => (stone + a, stone + b)))
  }

  ferry: List<Int> = if is_flat { [] } else { [last + 1] }
  (black, white) = (Shores { first: [0], second: [last] }, Shores { first: ferry, second: ferry })
  var position = Position.new(Board.new(last + 1 + ferry.size, borders, black, white))
  for stone in 0..=last by step { position.place(:black, stone) }
  position
}
