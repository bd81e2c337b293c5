// Finishes long joined rows by advances. Each job gets several times what it needs, and would need
// far more if every advance went over the whole row.
import tasks
import uncut { Board, Connection, Limits, Links, Position, Shores }

const gap_count = 4_000
const last_stone = 4 * gap_count
const budget = tasks.Limits { cpu: :total(10s) }

fn main() {
  for is_flat in [true, false] {
    Console.print("a row that's flat: {is_flat}")
    row = joined_row(is_flat)
    tasks.isolated(limits: budget, () => advance_in_order(row))
  }
}

fn advance_in_order(take row: Connection) {
  for cell in 2..last_stone by 4 {
    if row.advance() != cell { panic("the gaps are filled in order") }
  }

  if row.advance() is not none { panic("no gap is left") }
}

fn joined_row(is_flat: Bool) -> Connection {
  links = Links.find(row_of_gaps(is_flat), :black, Limits { carrier: 2 })
  var row = gap(links, 0)
  for stone in 4..last_stone by 4 { row = row.join(gap(links, stone)) }
  row
}

fn gap(links: Links, stone: Int) -> Connection {
  links.between(stone, stone + 4) else panic("the search finds every gap")
}

// One more cell, on both of White's shores, keeps the map from being flat.
fn row_of_gaps(is_flat: Bool) -> Position {
  var borders = List<(Int, Int)>()
  for stone in 0..last_stone by 4 {
    for cell in stone + 1..stone + 4 { borders.extend([(stone, cell), (cell, stone + 4)]) }
  }

  ferry: List<Int> = if is_flat { [] } else { [last_stone + 1] }
  (black, white) =
    (Shores { first: [0], second: [last_stone] }, Shores { first: ferry, second: ferry })
  var position = Position.new(Board.new(last_stone + 1 + ferry.size, borders, black, white))
  for stone in 0..=last_stone by 4 { position.place(:black, stone) }
  position
}
