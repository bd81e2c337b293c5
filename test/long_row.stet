// Joins a row of gaps that's far too long for the search, and plays it out.
import random
import tasks
import uncut { Board, Connection, Limits, Links, Position, Shores }

const gap_count = 8_000
const last_stone = 3 * gap_count

fn main() {
  tasks.isolated(limits: tasks.Limits { cpu: :total(60s), memory: 1 << 30 }, () => {
    var row = join_outward(Links.find(row_of_gaps(), :black, Limits { carrier: 2 }))
    var cells = row.carrier(), rng = random.new(1)
    if cells.size != 2 * gap_count { panic("the carrier has every gap") }
    for _ in 0..100 { _ = row.advance() }
    rng.shuffle(edit cells)
    for cell in cells {
      if row.position.is_free(cell) { _ = row.answer(cell) }
    }

    if row.advance() is not none { panic("no gap is left") }
    if not row.position.has_joined(:black) { panic("the replies end in a chain") }
  })
}

fn row_of_gaps() -> Position {
  var borders = List<(Int, Int)>()
  for stone in 0..last_stone by 3 {
    for cell in [stone + 1, stone + 2] { borders.extend([(stone, cell), (cell, stone + 3)]) }
  }

  (black, white) = (Shores { first: [0], second: [last_stone] }, Shores { first: [], second: [] })
  var position = Position.new(Board.new(last_stone + 1, borders, black, white))
  for stone in 0..=last_stone by 3 { position.place(:black, stone) }
  position
}

// Adding to each end in turn has every join turn the row round.
fn join_outward(links: Links) -> Connection {
  middle = last_stone / 2
  var row = gap(links, middle - 3).join(gap(links, middle))
  for offset in 3..middle by 3 {
    row = row.join(gap(links, middle - offset - 3)).join(gap(links, middle + offset))
  }

  row
}

fn gap(links: Links, stone: Int) -> Connection {
  links.between(stone, stone + 3) else panic("the search finds every gap")
}
