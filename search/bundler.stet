// Joins one pair's threats in parallel. A bundle is some of them together. Its weak cells are those
// that all of its threats need, and once it has none, it's a firm link.
//
// A link that's unwanted stays so as it grows, and as it gets more rivals. So bundles can be pruned
// in any way that loses no wanted link, and the same ones are still found in the same order.
import cpu/simd512
import ./limits { Limits }
import ./lineage { BundleId, Lineage, Series }
import ./mask { Mask }
import ./pairs { Opening, Pairs, Queued, is_firm }
import ./work { Work }

// The first threats, which are nearly always all of them, each have a lane of a vector.
const lanes = 16

// A bit for each lane.
type LaneSet = u32

data Threat<width> { mask: Mask<width>, series: Series }

// It's filled again for each pair, so that its lists are only allocated once.
pub type Bundler<width> {
  rows: [[u64; lanes]; width],         // Each word of the threats' masks.
  avoided: [u64; lanes] = [0; lanes],  // A sketch of the newest threat's cells that each avoids.
  limits: Limits,
  threats: List<Threat<width>> = [],
  rivals: List<Queued<width>> = [],  // The firm links, kept or queued, that a new one has to beat.
  old_count: Size = 0,               // The rivals after these are new.
  end_count: u32 = 0,                // How many bits of each mask are the pair's ends.
}

pub fn Bundler.new<width>(limits: Limits) -> Bundler<width> {
  Bundler { rows: [[0; lanes]; width], limits }
}

// Finds the firm links that a pair's new threat makes with its earlier ones. Returns how many
// bundles of several threats that took.
pub simd fn Bundler.join<width>(
  edit self,
  kept: Pairs<width>,
  opening: Opening,
  edit made: Lineage,
  edit work: Work,
) -> Size {
  @rivals.clear()
  @threats.clear()
  links = kept.links_of(opening.pair)[..opening.link_count]
  newest = links[links.size - 1]
  needed = kept.mask_of(newest)
  var ends = needed
  for series in links {
    (mask, lane) = (kept.mask_of(series), @threats.size)
    if is_firm(series) {
      @rivals.push(Queued { mask, size: 0, bundle: 0 })
      continue
    }

    ends = ends.intersection(mask)
    @threats.push(Threat { mask, series })
    if lane >= lanes { continue }
    for word in 0..width { @rows[word][lane] = mask.words[word] }
    @avoided[lane] = needed.without(mask).sketch()
  }

  kept.each_queued(opening.pair, link => @rivals.push(link))
  work.spend(:visit, @threats.size + @rivals.size, width)
  (@old_count, @end_count) = (@rivals.size, u32(ends.count()))
  helpers = (LaneSet(1) << min(@threats.size, lanes)) - 1
  @widen(
    needed,
    needed.without(ends),
    helpers,
    made.add_bundle(none, newest),
    1,
    edit made,
    edit work,
  )
}

// The firm links that the last join found.
pub inline fn Bundler.made<width>(self) -> [Queued<width>] { @rivals[@old_count..] }

// Some threat has to avoid the bundle's lowest weak cell, so only those that do are tried next. The
// helpers are the threats that could still be added. One that has been tried isn't among them, as
// every link that it leads to has been found.
simd fn Bundler.widen<width>(
  edit self,
  mask: Mask<width>,
  weak: Mask<width>,
  take helpers: LaneSet,
  id: BundleId,
  branches: Size,
  edit made: Lineage,
  edit work: Work,
) -> Size {
  claim terminates
  claim @threats.size == old @threats.size and @limits == old @limits
  decreases max(@limits.branches - branches, 0)

  simd512.enable()
  cell = weak.lowest()
  avoiders = @lanes_avoiding(cell)
  var bundle_count: Size = 0, known: Size = 0, next_extra: Size = lanes
  while not work.is_spent() {
    decreases (helpers, max(@threats.size - next_extra, 0))

    work.spend(:widen, 1, width)
    work.spend(:lanes, @rivals.size - known, width)
    helpers &= ~@lanes_outdone(mask, @rivals[known..])
    known = @rivals.size
    if @is_hopeless(mask, weak, helpers, edit work) { break }

    var at = (helpers & avoiders).trailing_zeros()
    if at < lanes {
      helpers &= ~(LaneSet(1) << at)
    } else {
      at = @find_extra(next_extra, mask, cell, edit work) else break
      next_extra = at + 1
    }

    threat = @threats[at]
    (wider, left) = (mask.union(threat.mask), weak.intersection(threat.mask))
    size = wider.count() - @end_count
    if size <= @limits.carrier and @has_room_for(wider, size, edit work) {
      if left.is_empty() {
        bundle = made.add_bundle(id, threat.series)
        @rivals.push(Queued { mask: wider, size: u32(size), bundle })
        bundle_count += 1
      } else if branches + 1 < @limits.branches {
        bundle = made.add_bundle(id, threat.series)

        // allow(deep-input): each call has fewer weak cells, and a mask has at most 1,024.
        below = @widen(wider, left, helpers, bundle, branches + 1, edit made, edit work)
        bundle_count += below + Int(below > 0)
      }
    }

    if (helpers & avoiders == 0) & (next_extra >= @threats.size) { break }
  }

  if bundle_count == 0 { made.drop_bundles(id) }
  bundle_count
}

// Says whether some weak cell is needed by every threat that could be added. It may miss one.
inline fn Bundler.is_hopeless<width>(
  self,
  mask: Mask<width>,
  weak: Mask<width>,
  helpers: LaneSet,
  edit work: Work,
) -> Bool {
  var avoided: u64 = 0
  for lane in 0..lanes {
    avoided |= @avoided[lane] & (0 -% ((u64(helpers) >> lane) & 1))  // All of its bits, or none.
  }

  if @threats.size > lanes { avoided |= @avoided_by_extras(mask, weak, edit work) }
  weak.sketch() & ~avoided != 0
}

simd fn Bundler.avoided_by_extras<width>(
  self,
  mask: Mask<width>,
  weak: Mask<width>,
  edit work: Work,
) -> u64 {
  work.spend(:compare, @threats.size - lanes, width)
  var avoided: u64 = 0
  for threat in @threats[lanes..] {
    cells = weak.without(threat.mask).sketch()
    if cells & ~avoided == 0 { continue }
    if work.is_spent() { break }
    if not @is_outdone(mask.union(threat.mask), edit work) { avoided |= cells }
  }

  avoided
}

// Finds the next threat without a lane that avoids the cell, and could be added to the bundle.
simd fn Bundler.find_extra<width>(
  self,
  from: Size,
  mask: Mask<width>,
  cell: Mask<width>,
  edit work: Work,
) -> Size? {
  claim if result is some(at) { from <= at < @threats.size }

  for at in from..@threats.size {
    if work.is_spent() { break }
    work.spend(:compare, 1, width)
    other = @threats[at].mask
    if not other.overlaps(cell) and not @is_outdone(mask.union(other), edit work) { return at }
  }

  none
}

inline fn Bundler.is_outdone<width>(self, mask: Mask<width>, edit work: Work) -> Bool {
  found = @rivals.find_where(rival => rival.mask.is_within(mask))
  work.spend(:compare, (found else @rivals.size) + 1, width)
  found is not none
}

// Says whether the limit would let a firm link be kept, after the rivals that are no larger.
inline fn Bundler.has_room_for<width>(self, mask: Mask<width>, size: Int, edit work: Work) -> Bool {
  if @rivals.size < @limits.firm_links { return true }
  work.spend(:compare, @rivals.size, width)
  var shared = Mask<width>.full(), count = 0
  for rival in @rivals {
    if rival.size > size { continue }
    shared = shared.intersection(rival.mask)
    count += 1
  }

  count < @limits.firm_links or not shared.is_within(mask)
}

// Returns the threats that, with this mask, would have all the cells of one of the rivals.
inline fn Bundler.lanes_outdone<width>(
  self,
  mask: Mask<width>,
  rivals: [Queued<width>],
) -> LaneSet {
  var outside = @rows, outdone: LaneSet = 0
  for word in 0..width {
    for lane in 0..lanes {
      outside[word][lane] = ~(outside[word][lane] | mask.words[word])
    }
  }

  for rival in rivals { outdone |= lanes_apart(outside, rival.mask) }
  outdone
}

inline fn Bundler.lanes_avoiding<width>(self, cell: Mask<width>) -> LaneSet {
  lanes_apart(@rows, cell)
}

inline fn lanes_apart<width>(rows: [[u64; lanes]; width], cells: Mask<width>) -> LaneSet {
  var shared = [u64(0); lanes], apart: LaneSet = 0
  for word in 0..width {
    for lane in 0..lanes { shared[lane] |= rows[word][lane] & cells.words[word] }
  }

  for lane in 0..lanes {
    apart |= if shared[lane] == 0 { LaneSet(1) << lane } else { 0 }
  }

  apart
}
