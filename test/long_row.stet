// Joins a row of gaps that's far too long for the search, and plays it out.
import random
import tasks
import uncut { Connection, Limits, Links }
import ./samples

const gap_count = 8_000
const last_stone = 3 * gap_count

fn main() {
  tasks.isolated(limits: tasks.Limits { cpu: :total(60s), memory: 1 << 30 }, () => {
    position = samples.row_of_gaps(gap_count, width: 2)
    var row = join_outward(Links.find(position, :black, Limits { carrier: 2 }))
    var cells = row.carrier(), rng = random.new(1)
    if cells.size != 2 * gap_count { panic("the carrier has every gap") }
    for _ in 0..100 { _ = row.advance() }
    rng.shuffle(edit cells)
    for cell in cells {
      if row.position.is_free(cell) { _ = row.answer(cell) }
    }

    if row.advance() is not none { panic("no gap is left") }
    if not row.position.has_joined(:black) { panic("the replies end in a chain") }
  })
}

// Adding to each end in turn has every join turn the row round.
fn join_outward(links: Links) -> Connection {
  middle = last_stone / 2
  var row = gap(links, middle - 3).join(gap(links, middle))
  for offset in 3..middle by 3 {
    row = row.join(gap(links, middle - offset - 3)).join(gap(links, middle + offset))
  }

  row
}

fn gap(links: Links, stone: Int) -> Connection {
  links.between(stone, stone + 3) else panic("the search finds every gap")
}
