import random

test "the vector loop matches the same spokes as a plain one" (seed: u64, count: u8) {
  var rng = random.new(seed), hubs = Hubs<3>.new(node_count: 1, group_count: 1, likely_links: 0)
  var work = Work.new(Size.max_items())
  sizes = List.filled_by(count % 128, _ => rng.below(4)).sorted()
  cells = sizes.map(_ => [23 * rng.below(8), 23 * rng.below(8)])
  for at, size in sizes {
    hubs.add(0, Spoke(at), Mask<3>.of(cells[at][0]).union(Mask<3>.of(cells[at][1])))
    if sizes.get(at + 1) != size { hubs.close(u32(size), edit work) }
  }

  var jobs = List<Job>(), matches = Matches {}
  for total in 0..8 {
    var found = List<(Int, Int)>(), expected = List<(Int, Int)>(), finished = 0
    hubs.list_jobs(total, edit jobs)
    while finished < jobs.size {
      finished += hubs.match_batch(edit jobs[finished..], edit matches, edit work)
      for at in 0..matches.count {
        (a, b) = (Int(matches.firsts[at]), Int(matches.seconds[at]))
        found.push((max(a, b), min(a, b)))
      }
    }

    for a in 0..sizes.size {
      for b in 0..a {
        overlaps = cells[a].any(cell => cells[b].has(cell))
        if sizes[a] + sizes[b] == total and not overlaps { expected.push((a, b)) }
      }
    }

    expect found.sorted() == expected
  }
}
