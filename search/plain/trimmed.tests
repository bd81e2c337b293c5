// The trimmed search, written plainly. Which links survive trimming depends on the order in which
// they're offered, so this fixes that order, and the fast search has to keep the same links.
import ../graph { Graph, Node }
import ../limits { Limits }
import ../mask { Mask }

// A hash of how a link was made, all the way down to its touches.
pub type Recipe = u64

fn mix(a: u64, b: u64) -> Recipe { (a.rotate_left(23) +% b +% 1) *% 0x9e37_79b9_7f4a_7c15 }

pub fn touch(a: Node, b: Node) -> Recipe { mix(min(a, b), max(a, b)) }

pub fn series(a: Recipe, b: Recipe) -> Recipe { mix(min(a, b), max(a, b)) }

pub fn parallel(a: Recipe, b: Recipe) -> Recipe { mix(~a, b) }

// The links between one pair of nodes, in the order that they were kept.
pub data Recipes { firm: List<Recipe>, threats: List<Recipe> }

data Link<width> { mask: Mask<width>, size: Size, recipe: Recipe }
data Spoke<width> { link: Link<width>, far: Node }

data Pair<width> {
  firm: List<Link<width>> = [],
  threats: List<Link<width>> = [],
  queued: List<Link<width>> = [],
}

type Ends = (Node, Node)

pub type PlainSearch<width> {
  limits: Limits,
  group_count: Size,
  spokes: List<List<Spoke<width>>>,
  pairs: Map<Ends, Pair<width>> = Map(),
  due: Map<Size, List<Ends>> = Map(),
  size: Size = 0,
  largest: Size = 0,
  made: Size = 0,
}

pub fn PlainSearch.run<width>(graph: Graph, limits: Limits) -> PlainSearch<width> {
  spokes = List.filled(graph.node_count(), List<Spoke<width>>())
  var search = PlainSearch { limits, group_count: graph.group_count, spokes }
  for (low, high) in graph.borders() {
    if search.bit(low).overlaps(search.bit(high)) { continue }
    mask = search.bit(low).union(search.bit(high))
    search.add_firm((low, high), Link { mask, size: 0, recipe: touch(low, high) })
    search.made += 1
  }

  while search.size <= min(limits.carrier, 2 * search.largest + 1) and not search.is_full() {
    search.admit_queued()
    search.join_at_groups(if limits.joins_at_shores { 0 } else { graph.shore_count() })
    for cell in graph.group_count..graph.node_count() {
      search.join_sizes(Node(cell), total: search.size - 1, least: 0)
    }

    search.size += 1
  }

  search
}

pub fn PlainSearch.recipes<width>(self) -> Map<(Node, Node), Recipes> {
  var found = Map<Ends, Recipes>()
  for ends, pair in @pairs {
    firm = pair.firm.map(link => link.recipe)
    found[ends] = Recipes { firm, threats: pair.threats.map(link => link.recipe) }
  }

  found
}

fn PlainSearch.is_full<width>(self) -> Bool { @made >= @limits.total_links }

fn PlainSearch.bit<width>(self, node: Node) -> Mask<width> {
  if node < @group_count { Mask<width>.empty() } else { Mask<width>.of(node - @group_count) }
}

fn is_outdone<width>(mask: Mask<width>, kept: [Link<width>]) -> Bool {
  kept.any(link => link.mask.is_within(mask))
}

fn is_wanted<width>(mask: Mask<width>, kept: [Link<width>], limit: Size) -> Bool {
  if kept.size < limit { return not is_outdone(mask, kept) }
  var shared = Mask<width>.full()
  for link in kept { shared = shared.intersection(link.mask) }
  not shared.is_within(mask)
}

fn PlainSearch.add_firm<width>(edit self, ends: Ends, link: Link<width>) {
  @pairs.get_or_insert(ends, Pair {}).firm.push(link)
  @spokes[ends.0].push(Spoke { link, far: ends.1 })
  @spokes[ends.1].push(Spoke { link, far: ends.0 })
  @largest = max(@largest, link.size)
}

fn PlainSearch.admit_queued<width>(edit self) {
  for ends in @due.swap_remove(@size) else [] {
    edit pair = @pairs.get(ends) else panic("the pair has threats")
    at = pair.queued.find_where(link => link.size == @size) else panic("a link is due")
    link = pair.queued.swap_remove(at)
    if is_wanted(link.mask, pair.firm, @limits.firm_links) { @add_firm(ends, link) }
  }
}

// Returns the indexes of a node's spokes of one size.
fn PlainSearch.of_size<width>(self, node: Node, size: Int) -> List<Int> {
  start = @spokes[node].partition_point(spoke => spoke.link.size < size)
  end = @spokes[node].partition_point(spoke => spoke.link.size <= size)
  List.filled_by(end - start, at => start + at)
}

fn PlainSearch.join_at_groups<width>(edit self, first: Size) {
  for group in first..@group_count { @join_sizes(Node(group), total: @size, least: 1) }
  var done = List.filled(@group_count, 0), made_before = -1
  while made_before < @made {
    made_before = @made
    for group in first..@group_count {
      fresh = @of_size(Node(group), @size).filter(at => at >= done[group])
      done[group] = @spokes[group].size
      @join(Node(group), fresh, @of_size(Node(group), 0))
    }
  }
}

fn PlainSearch.join_sizes<width>(edit self, middle: Node, total: Int, least: Size) {
  largest = @spokes[middle].last()?.link.size else return
  for size in max(least, total - largest)..total.floor_div(2) + 1 {
    @join(middle, @of_size(middle, size), @of_size(middle, total - size))
  }
}

// The longer list is taken eight at a time, as the vector loop takes it.
fn PlainSearch.join<width>(edit self, middle: Node, one: [Int], other: [Int]) {
  (short, long) = if one.size < other.size { (one, other) } else { (other, one) }
  is_one_list = one == other
  for block in long.chunks_by(at => at / 8) {
    for a in short {
      for b in block {
        if b < a or not is_one_list { @offer(middle, @spokes[middle][a], @spokes[middle][b]) }
      }
    }
  }
}

fn PlainSearch.offer<width>(edit self, middle: Node, a: Spoke<width>, b: Spoke<width>) {
  if a.far == b.far or @is_full() { return }
  if a.link.mask.intersection(b.link.mask) != @bit(middle) { return }
  ends = (min(a.far, b.far), max(a.far, b.far))
  mask = a.link.mask.union(b.link.mask)
  link = Link { mask, size: @size, recipe: series(a.link.recipe, b.link.recipe) }
  edit pair = @pairs.get_or_insert(ends, Pair {})
  if middle < @group_count {
    if not is_wanted(mask, pair.firm, @limits.firm_links) { return }
    @add_firm(ends, link)
  } else {
    if is_outdone(mask, pair.firm) or not is_wanted(mask, pair.threats, @limits.threats) { return }
    pair.threats.push(link)
    _ = @widen(ends, link, mask.without(@bit(ends.0).union(@bit(ends.1))), branches: 2)
  }

  @made += 1
}

// Adds each threat that avoids the bundle's lowest weak cell, and says if that led to a firm link.
fn PlainSearch.widen<width>(
  edit self,
  ends: Ends,
  bundle: Link<width>,
  weak: Mask<width>,
  branches: Size,
) -> Bool {
  made_before = @made
  for threat in @pair(ends).threats.filter(link => not link.mask.overlaps(weak.lowest())) {
    (mask, left) = (bundle.mask.union(threat.mask), weak.intersection(threat.mask))
    size = mask.without(@bit(ends.0).union(@bit(ends.1))).count()
    ahead = @pair(ends).firm + @pair(ends).queued.filter(link => link.size <= size)
    if size > @limits.carrier or not is_wanted(mask, ahead, @limits.firm_links) { continue }
    wider = Link { mask, size, recipe: parallel(bundle.recipe, threat.recipe) }
    if left.is_empty() {
      @pair(ends).queued.push(wider)
      @due.get_or_insert(size, []).push(ends)
      @largest = max(@largest, size)
      @made += 1
    } else if branches < @limits.branches and @widen(ends, wider, left, branches + 1) {
      @made += 1
    }
  }

  @made > made_before
}

fn PlainSearch.pair<width>(self, ends: Ends) -> edit Pair<width> {
  @pairs.get(ends) else panic("the pair has links")
}
