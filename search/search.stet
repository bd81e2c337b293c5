// Builds one player's links, smallest first.
//
// Combining links never gives a smaller one. So if all those of one size are made before any of the
// next, a link that's kept is never outdone by a later one, and no list needs sorting or removal.
// Among links of one size, the order decides which survive trimming, and plain/trimmed.tests pins
// it.
import ./agenda { Agenda }
import ./bundler { Bundler }
import ./findings { Findings }
import ./graph { Graph, Node }
import ./hubs { Hubs, Job, Matches, work_in_first }
import ./limits { Limits }
import ./lineage { Lineage, Origin, Series, moves_in_parts, reversed }
import ./mask { Mask }
import ./pair_index { Slot }
import ./pairs { Offer, Opening, PairId, Pairs, Queued, is_firm }
import ./work { Work }

// What the caller will ask about. The first firm link between the shores is their smallest, so a
// search for that alone can stop there. In a race it may be too slow to finish first, so `shores`
// then holds the most moves that a link can take.
pub type Goal = all_groups | shores(Int?)

// Runs the search with the narrowest masks that have a bit for each empty cell.
pub fn run(graph: Graph, limits: Limits, goal: Goal) -> Findings {
  claim terminates

  match (graph.node_count() - graph.group_count).ceil_div(64) {
    0 | 1 => Search<1>.run(graph, limits, goal).findings()
    2 => Search<2>.run(graph, limits, goal).findings()
    3 => Search<3>.run(graph, limits, goal).findings()
    4 => Search<4>.run(graph, limits, goal).findings()
    5 => Search<5>.run(graph, limits, goal).findings()
    6 => Search<6>.run(graph, limits, goal).findings()
    else => Search<16>.run(graph, limits, goal).findings()
  }
}

type Search<width> {
  limits: Limits,
  goal: Goal,
  first_middle: Size,  // Links aren't joined at the nodes before this one.
  group_count: Size,
  hubs: Hubs<width>,
  pairs: Pairs<width>,
  lineage: Lineage,
  due: Agenda<Slot>,     // The pair of each queued link.
  size: Size = 0,        // The size of the links that are being made.
  link_count: Size = 0,  // Each bundle of several threats counts too.
  work: Work,

  // Scratch space.
  bundler: Bundler<width>,
  matches: Matches = Matches {},
  offers: List<Offer> = [],
  slots: List<Slot> = [],
  openings: List<Opening> = [],
}

fn Search.run<width>(graph: Graph, limits: Limits, goal: Goal = :all_groups) -> Search<width> {
  // The lists start large enough for most games, since growing them takes a twentieth of the time.
  spot_count = graph.position.board.spot_count()
  likely_links = min(spot_count * min(spot_count, 24), limits.total_links / 4)
  var search = Search {
    limits,
    goal,
    first_middle: if limits.joins_at_shores { 0 } else { graph.shore_count() },
    group_count: graph.group_count,
    hubs: Hubs<width>.new(graph.node_count(), graph.group_count, likely_links),
    pairs: Pairs<width>.new(limits, graph.node_count(), graph.group_count, likely_links),
    lineage: Lineage.new(likely_links),
    due: Agenda<Slot>.new(likely_links),
    work: Work.new(limits.work),
    bundler: Bundler<width>.new(limits),
  }

  search.add_touches(graph.borders())
  var jobs = List<Job>(), due = List<Slot>()
  while search.can_grow() {
    decreases max(limits.carrier + 1 - search.size, 0)

    search.due.list_due(search.size, edit due)
    search.admit_queued(due)
    search.hubs.list_jobs(search.size, edit jobs)
    at_groups = jobs.partition_point(job => job.hub < graph.group_count)
    search.join_at_groups(edit jobs[..at_groups])
    search.extend_by_touches()
    if goal is :shores(_) and (graph.shore_count() == 1 or search.pairs.are_linked(0, 1)) { break }
    search.hubs.close(u32(search.size), edit search.work)
    search.join_at_empty_cells(edit jobs[at_groups..])
    search.size += 1
  }

  search
}

fn Search.can_grow<width>(self) -> Bool {
  if @size > @limits.carrier or @is_full() { return false }
  @size == 0 or @hubs.has_jobs_from(@size) or @size < @due.end()
}

inline fn Search.is_full<width>(self) -> Bool {
  @link_count >= @limits.total_links or @work.is_spent()
}

simd fn Search.add_touches<width>(edit self, take borders: List<(Node, Node)>) {
  // If two cells that share a bit were linked, one could be taken for the other, and be lost from a
  // carrier. Any other way for them to meet is stopped by the test for overlap.
  borders.retain(((low, high)) => not @hubs.bit(low).overlaps(@hubs.bit(high)))
  for ends in borders {
    if @work.is_spent() { break }
    if not @pairs.index.fits_table() { @work.spend(:lookup, 1, width) }
    @add_firm(@pairs.index.slot(ends.0, ends.1), ends, @hubs.bits_of(ends), :touch)
  }

  @link_count = borders.size
}

simd fn Search.admit_queued<width>(edit self, due: [Slot]) {
  for slot in reverse due {
    if @work.is_spent() { return }
    Queued { mask, bundle, .. } = @pairs.take_queued(@pairs.index.numbers[slot], @size, edit @work)
    if not @pairs.wants_firm(slot, mask, edit @work) { continue }
    @add_firm(slot, @lineage.ends(@lineage.bundles[bundle].threat), mask, :parallel(bundle))
  }
}

inline fn Search.add_firm<width>(
  edit self,
  slot: Slot,
  ends: (Node, Node),
  mask: Mask<width>,
  origin: Origin,
) {
  @work.spend(:keep_firm, 1, width)
  spoke = @lineage.add_firm(ends.0, ends.1, origin)
  @pairs.add_firm(slot, spoke, mask, @hubs.bits_of(ends))
  if ends.0 >= @first_middle { @hubs.add(ends.0, spoke, mask) }
  if ends.1 >= @first_middle { @hubs.add(ends.1, reversed(spoke), mask) }
}

// Two firm links that meet at a group make another.
simd fn Search.join_at_groups<width>(edit self, edit jobs: [Job]) {
  claim terminates
  claim @hubs.room_to_touch() == (old @hubs).room_to_touch()

  var finished = 0
  while finished < jobs.size and not @is_full() {
    decreases (jobs.size - finished, work_in_first(jobs[finished..]))

    finished += @match_batch(edit jobs[finished..])
    for at in 0..@matches.count {
      if @is_full() { return }
      (series, slot) =
        (Series { first: @matches.firsts[at], second: @matches.seconds[at] }, @slots[at])
      mask = @pairs.mask_of(series)
      if not @pairs.wants_firm(slot, mask, edit @work) { continue }
      @add_firm(slot, @lineage.ends(series), mask, :series(series))
      @link_count += 1
    }
  }
}

// A link that's joined to a touch stays the same size, and may then be extended at its other end.
fn Search.extend_by_touches<width>(edit self) {
  claim terminates

  var has_grown = true
  while has_grown {
    decreases @hubs.room_to_touch() + Int(has_grown)

    has_grown = false
    @work.spend(:visit, @group_count, 0)
    spec room = @hubs.room_to_touch()
    for group in @first_middle..@group_count {
      invariant @hubs.room_to_touch() + Int(has_grown) <= room

      job = @hubs.take_touch_job(Node(group)) else continue
      var jobs = [job]
      @join_at_groups(edit jobs)
      has_grown = true
    }
  }
}

// Two firm links that meet at an empty cell make a threat, whose carrier has that cell too.
simd fn Search.join_at_empty_cells<width>(edit self, edit jobs: [Job]) {
  claim terminates

  var finished = 0
  while finished < jobs.size and not @is_full() {
    invariant 0 <= finished <= jobs.size
    decreases (jobs.size - finished, work_in_first(jobs[finished..]))

    finished += @match_batch(edit jobs[finished..])
    count = @matches.count
    @offers.grow_to(count, Offer { series: Series { first: 0, second: 0 }, slot: 0 })
    sifted_count = @pairs.sift(
      @matches.firsts[..count],
      @matches.seconds[..count],
      @slots[..count],
      edit @offers[..count],
    )
    @openings.grow_to(sifted_count, Opening { slot: 0, pair: 0, link_count: 0, kept_count: 0 })
    (kept_count, opening_count) =
      @pairs.keep_threats(@lineage, @hubs, edit @offers[..sifted_count], edit @openings, edit @work)

    // The limit on links applies as if each threat had been joined before the next was kept.
    var counted = 0
    for at in 0..opening_count {
      opening = @openings[at]
      if opening.kept_count - counted > @room() or @work.is_spent() { break }
      @link_count += opening.kept_count - counted
      counted = opening.kept_count
      @join_in_parallel(opening)
    }

    allowed = min(kept_count - counted, @room())
    @link_count += allowed
    for offer in @offers[counted + allowed..kept_count] { @pairs.drop_last_threat(offer.slot) }
  }
}

inline fn Search.room<width>(self) -> Size { max(@limits.total_links - @link_count, 0) }

// Finds the jobs' next batch of matches and their slots, and returns how many jobs that finished.
inline fn Search.match_batch<width>(edit self, edit jobs: [Job]) -> Size {
  finished = @hubs.match_batch(edit jobs, edit @matches, edit @work)

  // A batch can be long, so it's paid for first.
  @work.spend(:offer, @matches.count, width)
  if not @pairs.index.fits_table() { @work.spend(:lookup, @matches.count, width) }
  if @work.is_spent() { @matches.count = 0 }
  count = @matches.count
  @slots.grow_to(count, 0)
  @pairs.index.find_slots(
    @lineage.far_ends,
    @matches.firsts[..count],
    @matches.seconds[..count],
    edit @slots[..count],
  )
  finished
}

// Queues the firm links that a new threat makes in parallel with its pair's earlier ones.
inline fn Search.join_in_parallel<width>(edit self, opening: Opening) {
  links = @pairs.links_of(opening.pair)[..opening.link_count]
  if links is [older, newer] {
    // This is the usual case, and the two share only their ends.
    (a, b) = (@pairs.mask_of(older), @pairs.mask_of(newer))
    size = a.union(b).without(a.intersection(b)).count()
    if size > @limits.carrier { return }
    bundle = @lineage.add_bundle(@lineage.add_bundle(none, newer), older)
    @link_count += 1
    @queue(opening, Queued { mask: a.union(b), size: u32(size), bundle })
    return
  }

  @link_count += @bundler.join(@pairs, opening, edit @lineage, edit @work)
  for at in 0..@bundler.made().size { @queue(opening, @bundler.made()[at]) }
}

inline fn Search.queue<width>(edit self, opening: Opening, link: Queued<width>) {
  @work.spend(:keep, 1, width)
  @pairs.queue(opening.pair, link)
  @due.add(link.size, opening.slot)
}

// Callers can only ask about their own stones, so it leaves out the empty cells' pairs.
fn Search.findings<width>(take self) -> Findings {
  var best = Map<(Node, Node), Origin>()
  @pairs.index.each_below(@group_count, (ends, pair) => {
    all = @pairs.links_of(pair)
    var found: Origin? = none
    if ends == (0, 1) and @goal is :shores(some(moves)) {
      found = best_in_time(@pairs, all, moves, edit @lineage)
    }

    if found is none { found = best_link(@pairs, all, edit @lineage) }
    if found is some(origin) { best[ends] = origin }
  })

  Findings { lineage: @lineage, best, allowance: @limits.work, spent: @limits.work - @work.left }
}

// The best of the links that take at most so many moves.
//
// A link never takes more moves than it has cells, so a bundle of at most that many cells is in
// time by its size alone, and that one is built first. The size only orders the threats. All of
// them are in time, and a bundle is as quick as its slowest threat, so a larger one is never too
// slow.
fn best_in_time<width>(
  kept: Pairs<width>,
  links: [Series],
  moves: Int,
  edit made: Lineage,
) -> Origin? {
  best_link(kept, links_in_time(links, made, moves), edit made, first_size: moves)
}

fn links_in_time(links: [Series], made: Lineage, in_time: Int) -> List<Series> {
  moves = made.count_moves()
  links.filter(link => {
    if is_firm(link) {
      moves[link.first / 2] <= in_time
    } else {
      moves_in_parts(link, moves) < in_time
    }
  })
}

const any_size = Int.max_value()

// Returns the smallest firm link, or else the threats in parallel, with as few weak cells as they
// allow.
//
// Where cells share a bit, a threat may seem not to help once others have been taken. So those that
// fit into `first_size` cells go first, and a larger one can only add to what they prove.
fn best_link<width>(
  kept: Pairs<width>,
  links: [Series],
  edit made: Lineage,
  first_size: Int = any_size,
) -> Origin? {
  if links.first_where(is_firm) is some(smallest) { return made.origins[smallest.first / 2] }
  first = try links.first()
  var bundle = made.add_bundle(none, first), weak = kept.mask_of(first), carrier = weak
  for max_size in [first_size, any_size] {
    for threat in links {
      mask = kept.mask_of(threat)
      if weak.is_within(mask) or carrier.union(mask).count() > max_size { continue }
      (weak, carrier) = (weak.intersection(mask), carrier.union(mask))
      bundle = made.add_bundle(bundle, threat)
    }
  }

  :parallel(bundle)
}
