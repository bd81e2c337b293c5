import random

test "the vector loop matches the same spokes as a plain one" (seed: u64, count: u8) {
  var rng = random.new(seed), hub = Hub.new(Mask<3>.empty()), matches = Matches.new()
  sizes = List.filled_by(count % 64, _ => rng.below(4)).sorted()
  cells = sizes.map(_ => [23 * rng.below(8), 23 * rng.below(8)])
  for at, size in sizes {
    hub.add(Mask<3>.of(cells[at][0]).union(Mask<3>.of(cells[at][1])), 0, 0, size)
  }

  for total in 0..8 {
    var found = List<(Int, Int)>(), expected = List<(Int, Int)>()
    hub.match_sizes(total, 0, edit matches)
    matches.drain((a, b) => found.push((max(a, b), min(a, b))))
    for a in 0..sizes.size {
      for b in 0..a {
        overlaps = cells[a].any(cell => cells[b].has(cell))
        if sizes[a] + sizes[b] == total and not overlaps { expected.push((a, b)) }
      }
    }

    expect found.sorted() == expected
  }
}
