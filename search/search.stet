// Builds one player's links, smallest first.
//
// Combining links never gives a smaller one. So if all those of one size are made before any of the
// next, a link that's kept is never outdone by a later one, and no list needs sorting or removal.
import ./bundler { Bundler }
import ./findings { Findings, LinkId, Origin, record }
import ./graph { Graph, Node }
import ./hub { Hub, Matches, Span, Spoke }
import ./limits { Limits }
import ./mask { Mask }
import ./pair { Entry, Pair }
import ./pair_index { PairIndex }

// Runs the search with the narrowest masks that have a bit for each empty cell.
pub fn run(graph: Graph, limits: Limits) -> Findings {
  match (graph.node_count() - graph.group_count).ceil_div(64) {
    0 | 1 => Search<1>.run(graph, limits).findings()
    2 => Search<2>.run(graph, limits).findings()
    3 => Search<3>.run(graph, limits).findings()
    4 => Search<4>.run(graph, limits).findings()
    5 | 6 => Search<6>.run(graph, limits).findings()
    else => Search<16>.run(graph, limits).findings()
  }
}

type Search<width> {
  limits: Limits,
  first_middle: Size,  // Links aren't joined at the nodes before this one.
  group_count: Size,
  hubs: List<Hub<width>>,
  pairs: List<Pair<width>> = [],
  pair_index: PairIndex,
  bundler: Bundler<width>,
  origins: List<Origin> = [],
  due: List<List<Size>> = [],  // For each size, the pairs that have queued a link of that size.
  size: Size = 0,              // The size of the links that are being made.
  largest_firm: Size = 0,
}

fn Search.run<width>(graph: Graph, limits: Limits) -> Search<width> {
  hubs = List.filled_by(graph.node_count(), node => {
    is_group = node < graph.group_count
    Hub.new(if is_group { Mask<width>.empty() } else { Mask<width>.of(node - graph.group_count) })
  })

  pair_index = PairIndex.new(hubs.size)
  first_middle = if limits.joins_at_shores { 0 } else { graph.shore_count() }
  var search = Search {
    limits,
    first_middle,
    group_count: graph.group_count,
    hubs,
    pair_index,
    bundler: Bundler<width>.new(limits),
  }

  for (low, high) in graph.borders() { search.add_touch(low, high) }
  var matches = Matches.new()
  while search.can_grow() {
    search.admit_queued()
    search.join_at_groups(edit matches)
    search.join_at_empty_cells(edit matches)
    search.size += 1
  }

  search
}

fn Search.can_grow<width>(self) -> Bool {
  if @size > @limits.carrier or @is_full() { return false }
  @size <= 2 * @largest_firm + 1 or @size < @due.size
}

inline fn Search.is_full<width>(self) -> Bool { @origins.size >= @limits.total_links }

fn Search.add_touch<width>(edit self, low: Node, high: Node) {
  // If two cells that share a bit were linked, one could be taken for the other, and be lost from a
  // carrier. Any other way for them to meet is stopped by the test for overlap.
  if @hubs[low].bit.overlaps(@hubs[high].bit) { return }
  pair = @pair_of(low, high)
  id = record(edit @origins, :touch)
  @add_firm(pair, Entry { mask: @pairs[pair].ends, id })
}

fn Search.admit_queued<width>(edit self) {
  if @size >= @due.size { return }
  for pair in replace(edit @due[@size], []) {
    at = @pairs[pair].queued.find_where(link => link.size == @size) else panic("a link is due")
    link = @pairs[pair].queued.swap_remove(at)
    if @pairs[pair].firm.wants(link.entry.mask, @limits.firm_links) { @add_firm(pair, link.entry) }
  }
}

// Two firm links that meet at a group make another.
fn Search.join_at_groups<width>(edit self, edit matches: Matches) {
  for group in @first_middle..@group_count {
    @hubs[group].match_sizes(total: @size, least: 1, matches: edit matches)
    @offer_matches(Node(group), edit matches)
  }

  // A link that's joined to a touch stays the same size, and may then be extended at its other end.
  var done = List.filled_by(@group_count, group => @hubs[group].of_size(@size).start)
  var has_grown = true
  while has_grown {
    has_grown = false
    for group in @first_middle..@group_count {
      fresh = Span { start: done[group], end: @hubs[group].spokes.size }
      if fresh.size() == 0 { continue }
      @hubs[group].match_touches(fresh, edit matches)
      @offer_matches(Node(group), edit matches)
      done[group] = fresh.end
      has_grown = true
    }
  }
}

// Two firm links that meet at an empty cell make a threat, whose carrier has that cell too.
fn Search.join_at_empty_cells<width>(edit self, edit matches: Matches) {
  if @size == 0 { return }
  for cell in @group_count..@hubs.size {
    @hubs[cell].match_sizes(total: @size - 1, least: 0, matches: edit matches)
    @offer_matches(Node(cell), edit matches)
  }
}

fn Search.offer_matches<width>(edit self, middle: Node, edit matches: Matches) {
  matches.drain((a, b) => @offer_series(middle, @hubs[middle].spokes[a], @hubs[middle].spokes[b]))
}

inline fn Search.offer_series<width>(edit self, middle: Node, a: Spoke<width>, b: Spoke<width>) {
  if a.far == b.far or @is_full() { return }
  pair = @pair_of(a.far, b.far)
  mask = a.mask.union(b.mask).union(@hubs[middle].bit)
  is_firm = middle < @group_count
  if is_firm {
    if not @pairs[pair].firm.wants(mask, @limits.firm_links) { return }
  } else {
    if not @pairs[pair].threats.wants(mask, @limits.threats) { return }
    if @pairs[pair].firm.has_part_of(mask) { return }
  }

  id = record(
    edit @origins,
    if a.far < b.far { :series(middle, a.id, b.id) } else { :series(middle, b.id, a.id) },
  )
  if is_firm { @add_firm(pair, Entry { mask, id }) } else { @add_threat(pair, Entry { mask, id }) }
}

fn Search.add_firm<width>(edit self, pair: Size, entry: Entry<width>) {
  (low, high) = (@pairs[pair].low, @pairs[pair].high)
  @pairs[pair].firm.add(entry)
  @hubs[low].add(entry.mask, entry.id, high, @size)
  @hubs[high].add(entry.mask, entry.id, low, @size)
  @largest_firm = @size
}

fn Search.add_threat<width>(edit self, pair: Size, entry: Entry<width>) {
  queued_before = @pairs[pair].queued.size
  @pairs[pair].threats.add(entry)
  @pairs[pair].join_in_parallel(edit @bundler, edit @origins)
  for link in @pairs[pair].queued[queued_before..] {
    @due.grow_to(link.size + 1, [])
    @due[link.size].push(pair)
  }
}

inline fn Search.pair_of<width>(edit self, a: Node, b: Node) -> u32 {
  @pair_index.get(a, b) else @add_pair(a, b)
}

fn Search.add_pair<width>(edit self, a: Node, b: Node) -> u32 {
  pair = u32(@pairs.size)
  @pair_index.put(a, b, pair)
  @pairs.push(Pair.new(min(a, b), max(a, b), @hubs[a].bit.union(@hubs[b].bit)))
  pair
}

fn Search.findings<width>(take self) -> Findings {
  best = @pairs.map(pair => pair.best(edit @origins))
  Findings { origins: @origins, pair_index: @pair_index, best }
}
