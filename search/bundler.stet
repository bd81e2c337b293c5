// Joins one pair's threats in parallel. A bundle is some of them together. Its weak cells are those
// that all of its threats need, and once it has none, it's a firm link.
import cpu/simd512
import ./findings { LinkId, Origin, record }
import ./limits { Limits }
import ./mask { Mask }

const lanes = 16

// A firm link, kept or queued, that a new one has to improve on.
pub data Rival<width> { mask: Mask<width>, size: u32, id: LinkId }

data Threat<width> { mask: Mask<width>, id: LinkId }

// It's filled again for each pair, so that its lists are only allocated once.
pub type Bundler<width> {
  limits: Limits,
  pub readonly rivals: List<Rival<width>> = [],
  threats: List<Threat<width>> = [],
  end_count: Size = 0,  // How many bits of each mask are the pair's ends.

  // The threats' masks again, laid out so that one vector holds the same word of several of them.
  blocks: List<[[u64; lanes]; width]> = [],

  // For each bundle on the way to the current one, a bit for each threat that could still help it.
  helpers: List<u32> = [],
}

pub fn Bundler.new<width>(limits: Limits) -> Bundler<width> { Bundler { limits } }

pub inline fn Bundler.clear<width>(edit self) {
  @rivals.clear()
  @threats.clear()
}

pub inline fn Bundler.add_rival<width>(edit self, rival: Rival<width>) { @rivals.push(rival) }

pub inline fn Bundler.add_threat<width>(edit self, mask: Mask<width>, id: LinkId) {
  at = @threats.size
  @threats.push(Threat { mask, id })
  if at / lanes == @blocks.size { @blocks.push([[0; lanes]; width]) }
  edit block = @blocks[at / lanes]
  for word in 0..width { block[word][at % lanes] = mask.words[word] }
}

// Adds to the rivals each firm link that the last threat makes with the others.
pub inline fn Bundler.join<width>(edit self, ends: Mask<width>, edit origins: List<Origin>) {
  @end_count = ends.count()
  @helpers.clear()
  for base in 0..@threats.size by lanes {
    @helpers.push((u32(1) << min(@threats.size - base, lanes)) - 1)
  }

  Threat { mask, id } = @threats[@threats.size - 1]
  @widen(mask, mask.without(ends), id, 1, edit origins)
}

// Some threat has to avoid the bundle's lowest weak cell, so only those that do are tried next.
simd fn Bundler.widen<width>(
  edit self,
  mask: Mask<width>,
  weak: Mask<width>,
  id: LinkId,
  branches: Size,
  edit origins: List<Origin>,
) {
  simd512.enable()
  block_count = @threats.size.ceil_div(lanes)
  start = branches * block_count
  @helpers.truncate(start)
  var hopeless = weak
  for block in 0..block_count {
    rows = @blocks[block]
    var helpers = @helpers[start - block_count + block] & ~lanes_holding(rows, weak)
    for rival in @rivals { helpers &= ~lanes_holding(rows, rival.mask.without(mask)) }
    @helpers.push(helpers)
    while helpers != 0 {
      hopeless = hopeless.intersection(@threats[block * lanes + helpers.trailing_zeros()].mask)
      helpers &= helpers - 1
    }
  }

  if not hopeless.is_empty() { return }
  cell = weak.lowest()
  known = @rivals.size
  for block in 0..block_count {
    var choices = @helpers[start + block] & ~lanes_holding(@blocks[block], cell)
    while choices != 0 {
      threat = @threats[block * lanes + choices.trailing_zeros()]
      choices &= choices - 1
      (wider, left) = (mask.union(threat.mask), weak.intersection(threat.mask))
      size = wider.count() - @end_count
      if size > @limits.carrier or not @wants(wider, size, known) { continue }
      if left.is_empty() {
        @rivals.push(Rival {
          mask: wider,
          size: u32(size),
          id: record(edit origins, :parallel(id, threat.id)),
        })
      } else if branches + 1 < @limits.branches {
        rivals_before = @rivals.size
        wider_id = record(edit origins, :parallel(id, threat.id))

        // allow(may-not-terminate): each call has fewer weak cells.
        @widen(wider, left, wider_id, branches + 1, edit origins)
        if @rivals.size == rivals_before { origins.truncate(wider_id) }
      }
    }
  }
}

// Says whether a firm link would be wanted once the rivals that are no larger have been kept. The
// first `known` rivals are known not to lie within it.
inline fn Bundler.wants<width>(self, mask: Mask<width>, size: Int, known: Size) -> Bool {
  if @rivals[known..].any(rival => rival.mask.is_within(mask)) { return false }
  if @rivals.size < @limits.firm_links { return true }
  var shared = Mask<width>.full(), count = 0
  for rival in @rivals {
    if rival.size > size { continue }
    shared = shared.intersection(rival.mask)
    count += 1
  }

  count < @limits.firm_links or not shared.is_within(mask)
}

// Returns a bit for each of a block's masks that has all of these cells.
inline fn lanes_holding<width>(rows: [[u64; lanes]; width], cells: Mask<width>) -> u32 {
  var missing = [u64(0); lanes], holding: u32 = 0
  for word in 0..width {
    for lane in 0..lanes { missing[lane] |= cells.words[word] & ~rows[word][lane] }
  }

  for lane in 0..lanes {
    holding |= if missing[lane] == 0 { u32(1) << lane } else { 0 }
  }

  holding
}
