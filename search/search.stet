// Builds one player's links, smallest first.
//
// Combining links never gives a smaller one. So if all those of one size are made before any of the
// next, a link that's kept is never outdone by a later one, and no list needs sorting or removal.
import ./agenda { Agenda }
import ./bundler { Bundler }
import ./findings { Findings, LinkId, Origin, record }
import ./graph { Graph, Node }
import ./hubs { Hubs, Job, Matches, Progress, Spoke }
import ./limits { Limits }
import ./pair { Entry, Pair }
import ./pair_index { PairIndex }

// Runs the search with the narrowest masks that have a bit for each empty cell.
pub fn run(graph: Graph, limits: Limits) -> Findings {
  match (graph.node_count() - graph.group_count).ceil_div(64) {
    0 | 1 => Search<1>.run(graph, limits).findings()
    2 => Search<2>.run(graph, limits).findings()
    3 => Search<3>.run(graph, limits).findings()
    4 => Search<4>.run(graph, limits).findings()
    5 | 6 => Search<6>.run(graph, limits).findings()
    else => Search<16>.run(graph, limits).findings()
  }
}

type Search<width> {
  limits: Limits,
  first_middle: Size,  // Links aren't joined at the nodes before this one.
  group_count: Size,
  hubs: Hubs<width>,
  firm: List<Entry<width>> = [],
  far_ends: List<Node> = [],  // For each spoke.
  matches: Matches = Matches {},
  extended: List<u32>,  // For each group, how many of its spokes have been joined to its touches.
  pairs: List<Pair<width>> = [],
  pair_index: PairIndex,
  bundler: Bundler<width>,
  origins: List<Origin> = [],
  // For each size, the pairs that have queued a link of that size.
  due: Agenda<u32> = Agenda.new(),
  size: Size = 0,  // The size of the links that are being made.
}

fn Search.run<width>(graph: Graph, limits: Limits) -> Search<width> {
  hubs = Hubs<width>.new(graph.node_count(), graph.group_count)
  pair_index = PairIndex.new(graph.node_count())
  first_middle = if limits.joins_at_shores { 0 } else { graph.shore_count() }
  var search = Search {
    limits,
    first_middle,
    group_count: graph.group_count,
    hubs,
    extended: List.filled(graph.group_count, u32(0)),
    pair_index,
    bundler: Bundler<width>.new(limits),
  }

  for (low, high) in graph.borders() { search.add_touch(low, high) }
  var jobs = List<Job>(), due = List<u32>()
  while search.can_grow() {
    search.due.list_due(search.size, edit due)
    for pair in reverse due { search.admit_queued(pair) }
    search.hubs.list_jobs(search.size, edit jobs)
    at_groups = jobs.partition_point(job => job.hub < graph.group_count)
    search.join_in_series(jobs[..at_groups])
    search.extend_by_touches()
    search.hubs.close(u32(search.size))
    search.join_in_series(jobs[at_groups..])
    search.size += 1
  }

  search
}

fn Search.can_grow<width>(self) -> Bool {
  if @size > @limits.carrier or @is_full() { return false }
  @size == 0 or @hubs.has_jobs_from(@size) or @size < @due.end()
}

inline fn Search.is_full<width>(self) -> Bool { @origins.size >= @limits.total_links }

fn Search.add_touch<width>(edit self, low: Node, high: Node) {
  // If two cells that share a bit were linked, one could be taken for the other, and be lost from a
  // carrier. Any other way for them to meet is stopped by the test for overlap.
  if @hubs.bit(low).overlaps(@hubs.bit(high)) { return }
  pair = @pair_of(low, high)
  id = record(edit @origins, :touch)
  @add_firm(pair, Entry { mask: @pairs[pair].ends, id })
}

fn Search.admit_queued<width>(edit self, pair: u32) {
  at = @pairs[pair].queued.find_where(link => link.size == @size) else panic("a link is due")
  link = @pairs[pair].queued.swap_remove(at)
  if @pairs[pair].firm.wants(link.entry.mask, @limits.firm_links) { @add_firm(pair, link.entry) }
}

// A link that's joined to a touch stays the same size, and may then be extended at its other end.
fn Search.extend_by_touches<width>(edit self) {
  var has_grown = true
  while has_grown {
    has_grown = false
    for group in @first_middle..@group_count {
      job = @hubs.touch_job(Node(group), @extended[group])
      if job.one.size() == 0 { continue }
      @join_in_series([job])
      @extended[group] = job.one.end
      has_grown = true
    }
  }
}

// Two firm links that meet at a group make another. If they meet at an empty cell, they make a
// threat, whose carrier has that cell too.
fn Search.join_in_series<width>(edit self, jobs: [Job]) {
  var progress = Progress {}
  while progress.job < jobs.size and not @is_full() {
    @hubs.match_batch(jobs, edit progress, edit @matches)
    for at in 0..@matches.count { @offer_series(@matches.firsts[at], @matches.seconds[at]) }
  }
}

inline fn Search.offer_series<width>(edit self, first: Spoke, second: Spoke) {
  (start, middle, end) = (@far_ends[first], @far_ends[first ^ 1], @far_ends[second])
  if start == end or @is_full() { return }
  pair = @pair_of(start, end)
  (a, b) = (@firm[first / 2], @firm[second / 2])
  mask = a.mask.union(b.mask)
  is_firm = middle < @group_count
  if is_firm {
    if not @pairs[pair].firm.wants(mask, @limits.firm_links) { return }
  } else {
    if not @pairs[pair].threats.wants(mask, @limits.threats) { return }
    if @pairs[pair].firm.has_part_of(mask) { return }
  }

  id = record(
    edit @origins,
    if start < end { :series(middle, a.id, b.id) } else { :series(middle, b.id, a.id) },
  )
  if is_firm { @add_firm(pair, Entry { mask, id }) } else { @add_threat(pair, Entry { mask, id }) }
}

fn Search.add_firm<width>(edit self, pair: Size, entry: Entry<width>) {
  (low, high) = (@pairs[pair].low, @pairs[pair].high)
  @pairs[pair].firm.add(entry)
  spoke = Spoke(@far_ends.size)
  @firm.push(entry)
  @far_ends.extend([high, low])
  if low >= @first_middle { @hubs.add(low, spoke, entry.mask) }
  if high >= @first_middle { @hubs.add(high, spoke + 1, entry.mask) }
}

fn Search.add_threat<width>(edit self, pair: Size, entry: Entry<width>) {
  queued_before = @pairs[pair].queued.size
  @pairs[pair].threats.add(entry)
  @pairs[pair].join_in_parallel(edit @bundler, edit @origins)
  for link in @pairs[pair].queued[queued_before..] { @due.add(link.size, u32(pair)) }
}

inline fn Search.pair_of<width>(edit self, a: Node, b: Node) -> u32 {
  @pair_index.get(a, b) else @add_pair(a, b)
}

fn Search.add_pair<width>(edit self, a: Node, b: Node) -> u32 {
  pair = u32(@pairs.size)
  @pair_index.put(a, b, pair)
  @pairs.push(Pair.new(min(a, b), max(a, b), @hubs.bit(a).union(@hubs.bit(b))))
  pair
}

fn Search.findings<width>(take self) -> Findings {
  best = @pairs.map(pair => pair.best(edit @origins))
  Findings { origins: @origins, pair_index: @pair_index, best }
}
