// Joins one pair's threats in parallel. A bundle is some of them together. Its weak cells are those
// that all of its threats need, and once it has none, it's a firm link.
import cpu/simd512
import ./limits { Limits }
import ./lineage { BundleId, Lineage, Series }
import ./mask { Mask }
import ./pairs { Opening, Pairs, Queued, is_firm }

const lanes = 16

data Threat<width> { mask: Mask<width>, series: Series }

// It's filled again for each pair, so that its lists are only allocated once.
pub type Bundler<width> {
  limits: Limits,
  rivals: List<Queued<width>> = [],  // The firm links, kept or queued, that a new one has to beat.
  old_count: Size = 0,               // The rivals after these are new.
  threats: List<Threat<width>> = [],
  end_count: Size = 0,  // How many bits of each mask are the pair's ends.

  // The threats' masks again, laid out so that one vector holds the same word of several of them.
  blocks: List<[[u64; lanes]; width]> = [],

  // For each bundle on the way to the current one, a bit for each threat that could still help it.
  helpers: List<u32> = [],
}

pub fn Bundler.new<width>(limits: Limits) -> Bundler<width> { Bundler { limits } }

// Finds the firm links that a pair's new threat makes with its earlier ones. Returns how many
// bundles of several threats that took.
pub inline fn Bundler.join<width>(
  edit self,
  kept: Pairs<width>,
  opening: Opening,
  edit made: Lineage,
) -> Size {
  @rivals.clear()
  @threats.clear()
  var ends = Mask<width>.full()
  for link in kept.links_of(opening.pair)[..opening.link_count] {
    mask = kept.mask_of(link)
    ends = ends.intersection(mask)
    if is_firm(link) {
      @rivals.push(Queued { mask, size: 0, bundle: 0 })
    } else {
      @add_threat(mask, link)
    }
  }

  kept.each_queued(opening.pair, link => @rivals.push(link))
  (@old_count, @end_count) = (@rivals.size, ends.count())
  @helpers.clear()
  for base in 0..@threats.size by lanes {
    @helpers.push((u32(1) << min(@threats.size - base, lanes)) - 1)
  }

  Threat { mask, series } = @threats[@threats.size - 1]
  @widen(mask, mask.without(ends), made.add_bundle(none, series), 1, edit made)
}

// The firm links that the last join found.
pub inline fn Bundler.made<width>(self) -> [Queued<width>] { @rivals[@old_count..] }

inline fn Bundler.add_threat<width>(edit self, mask: Mask<width>, series: Series) {
  at = @threats.size
  @threats.push(Threat { mask, series })
  if at / lanes == @blocks.size { @blocks.push([[0; lanes]; width]) }
  edit block = @blocks[at / lanes]
  for word in 0..width { block[word][at % lanes] = mask.words[word] }
}

// Some threat has to avoid the bundle's lowest weak cell, so only those that do are tried next.
simd fn Bundler.widen<width>(
  edit self,
  mask: Mask<width>,
  weak: Mask<width>,
  id: BundleId,
  branches: Size,
  edit made: Lineage,
) -> Size {
  simd512.enable()
  block_count = @threats.size.ceil_div(lanes)
  start = branches * block_count
  @helpers.truncate(start)
  var hopeless = weak
  for block in 0..block_count {
    rows = @blocks[block]
    var helpers = @helpers[start - block_count + block] & ~lanes_holding(rows, weak)
    for rival in @rivals { helpers &= ~lanes_holding(rows, rival.mask.without(mask)) }
    @helpers.push(helpers)
    while helpers != 0 {
      hopeless = hopeless.intersection(@threats[block * lanes + helpers.trailing_zeros()].mask)
      helpers &= helpers - 1
    }
  }

  if not hopeless.is_empty() {
    made.drop_bundles(id)
    return 0
  }

  var bundle_count: Size = 0
  cell = weak.lowest()
  known = @rivals.size
  for block in 0..block_count {
    var choices = @helpers[start + block] & ~lanes_holding(@blocks[block], cell)
    while choices != 0 {
      threat = @threats[block * lanes + choices.trailing_zeros()]
      choices &= choices - 1
      (wider, left) = (mask.union(threat.mask), weak.intersection(threat.mask))
      size = wider.count() - @end_count
      if size > @limits.carrier or not @wants(wider, size, known) { continue }
      if left.is_empty() {
        @rivals.push(Queued {
          mask: wider,
          size: u32(size),
          bundle: made.add_bundle(id, threat.series),
        })

        bundle_count += 1
      } else if branches + 1 < @limits.branches {
        // allow(may-not-terminate): each call has fewer weak cells.
        below = @widen(wider, left, made.add_bundle(id, threat.series), branches + 1, edit made)
        bundle_count += below + Int(below > 0)
      }
    }
  }

  if bundle_count == 0 { made.drop_bundles(id) }
  bundle_count
}

// Says whether a firm link would be wanted once the rivals that are no larger have been kept. The
// first `known` rivals are known not to lie within it.
inline fn Bundler.wants<width>(self, mask: Mask<width>, size: Int, known: Size) -> Bool {
  if @rivals[known..].any(rival => rival.mask.is_within(mask)) { return false }
  if @rivals.size < @limits.firm_links { return true }
  var shared = Mask<width>.full(), count = 0
  for rival in @rivals {
    if rival.size > size { continue }
    shared = shared.intersection(rival.mask)
    count += 1
  }

  count < @limits.firm_links or not shared.is_within(mask)
}

// Returns a bit for each of a block's masks that has all of these cells.
inline fn lanes_holding<width>(rows: [[u64; lanes]; width], cells: Mask<width>) -> u32 {
  var missing = [u64(0); lanes], holding: u32 = 0
  for word in 0..width {
    for lane in 0..lanes { missing[lane] |= cells.words[word] & ~rows[word][lane] }
  }

  for lane in 0..lanes {
    holding |= if missing[lane] == 0 { u32(1) << lane } else { 0 }
  }

  holding
}
