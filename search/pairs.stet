// The links that the search keeps between each pair of nodes, and the rules for trimming them.
//
// A link's mask has the bits of its carrier, and also those of its ends if they're empty cells. So
// one test shows that two links neither overlap nor run over each other's ends. A link's size
// counts only its carrier.
import hint
import cpu/simd512
import ./limits { Limits }
import ./lineage { BundleId, Series, Spoke, reversed }
import ./mask { Mask }

pub type PairId = u32

// A series that the search has found, and the pair of its ends.
pub data Offer { series: Series, pair: PairId }

// A threat that left its pair's threats with no cell in common. It's the last of the pair's first
// `link_count` links, and the last of the batch's first `kept_count` threats.
pub data Opening { pair: PairId, link_count: u32, kept_count: u32 }

// A firm link that waits for the search to reach its size.
pub data Queued<width> { mask: Mask<width>, size: u32, bundle: BundleId }

// A pair's firm links, and its queued ones, are each chained from the newest. Item 0 ends a chain.
data Kept<width> { shared: Mask<width>, count: u32, earlier: u32 }
data Waiting<width> { link: Queued<width>, earlier: u32 }

data Pair<width> {
  weak: Mask<width>,  // The cells that all of its threats need.
  start: u32,         // Where its links are in the pool.
  count: u32 = 0,
  threat_count: u32 = 0,
  last_kept: u32 = 0,
  last_waiting: u32 = 0,
}

// A pair starts with room for this many links, and moves to twice the room when that's full.
const first_room = 4

// How many sketches are tested at once. The pool has this many spare slots at its end.
const lanes = 16

pub type Pairs<width> {
  limits: Limits,
  pairs: List<Pair<width>> = [],
  masks: List<Mask<width>> = [],  // For each firm link. A threat's is the union of two of them.

  // The pool has each pair's links in a row, oldest first. A firm link is listed as both of its own
  // spokes, which gives the right mask and ends.
  links: List<Series>,
  sketches: List<u64>,
  kept: List<Kept<width>>,  // Item n + 1 sums up firm link n and its pair's earlier ones.
  waiting: List<Waiting<width>>,
}

const unused = Series { first: 0, second: 0 }

pub fn Pairs.new<width>(limits: Limits, likely_count: Size) -> Pairs<width> {
  var made = Pairs {
    limits,
    links: List.filled(lanes, unused),
    sketches: List.filled(lanes, u64(0)),
    kept: [Kept { shared: Mask<width>.full(), count: 0, earlier: 0 }],
    waiting: [
      Waiting { link: Queued { mask: Mask<width>.full(), size: 0, bundle: 0 }, earlier: 0 },
    ],
  }

  made.pairs.reserve(likely_count)
  made.links.reserve(6 * likely_count)
  made.sketches.reserve(6 * likely_count)
  made.masks.reserve(likely_count / 2)
  made.kept.reserve(likely_count / 2)
  made.waiting.reserve(likely_count / 2)
  made
}

pub inline fn is_firm(link: Series) -> Bool { link.first == reversed(link.second) }

pub inline fn Pairs.count<width>(self) -> Size { @pairs.size }

// Adds pairs, given the bits of each one's ends.
pub inline fn Pairs.add_pairs<width>(edit self, count: Size, ends: fn(Size) -> Mask<width>) {
  start = @links.size - lanes
  @grow_pool(count * first_room)
  for at in 0..count {
    @pairs.push(Pair {
      weak: Mask<width>.full().without(ends(at)),
      start: u32(start + at * first_room),
    })
  }
}

inline fn Pairs.grow_pool<width>(edit self, slots: Size) {
  @links.grow_by(slots, unused)
  @sketches.grow_by(slots, 0)
}

// The pair's firm links and threats, oldest first.
pub inline fn Pairs.links_of<width>(self, pair: PairId) -> [Series] {
  start = Int(@pairs[pair].start)
  @links[start..start + @pairs[pair].count]
}

pub inline fn Pairs.mask_of<width>(self, link: Series) -> Mask<width> {
  @masks[link.first / 2].union(@masks[link.second / 2])
}

inline fn Pairs.append<width>(edit self, id: PairId, link: Series, sketch: u64) {
  count = @pairs[id].count
  if (count >= first_room) & count.is_power_of_two() { @move_to_more_room(id) }
  at = Int(@pairs[id].start) + count
  @links[at] = link
  @sketches[at] = sketch
  @pairs[id].count = count + 1
}

fn Pairs.move_to_more_room<width>(edit self, id: PairId) {
  hint.no_inline()
  Pair { start, count, .. } = @pairs[id]
  moved = @links.size - lanes
  @grow_pool(2 * Int(count))
  @links.copy_items(start, moved, count)
  @sketches.copy_items(start, moved, count)
  @pairs[id].start = u32(moved)
}

pub inline fn Pairs.wants_firm<width>(self, pair: PairId, mask: Mask<width>) -> Bool {
  var at = @pairs[pair].last_kept
  if not @kept[at].shared.is_within(mask) { return true }
  if @kept[at].count >= @limits.firm_links { return false }
  while at != 0 {
    if @masks[at - 1].is_within(mask) { return false }
    at = @kept[at].earlier
  }

  true
}

// Firm links have to be added in the order of their spokes.
pub inline fn Pairs.add_firm<width>(edit self, pair: PairId, spoke: Spoke, mask: Mask<width>) {
  earlier = replace(edit @pairs[pair].last_kept, u32(@kept.size))
  Kept { shared, count, .. } = @kept[earlier]
  @kept.push(Kept { shared: shared.intersection(mask), count: count + 1, earlier })
  @masks.push(mask)
  @append(pair, Series { first: spoke, second: reversed(spoke) }, mask.sketch())
}

pub inline fn Pairs.queue<width>(edit self, pair: PairId, link: Queued<width>) {
  earlier = replace(edit @pairs[pair].last_waiting, u32(@waiting.size))
  @waiting.push(Waiting { link, earlier })
}

pub inline fn Pairs.each_queued<width>(self, pair: PairId, visit: fn(Queued<width>)) {
  var at = @pairs[pair].last_waiting
  while at != 0 {
    visit(@waiting[at].link)
    at = @waiting[at].earlier
  }
}

// Removes the pair's first queued link of this size, and puts its last one in that place.
pub inline fn Pairs.take_queued<width>(edit self, pair: PairId, size: Size) -> Queued<width> {
  last = @pairs[pair].last_waiting
  var found = last, at = @waiting[last].earlier
  @pairs[pair].last_waiting = at
  while at != 0 {
    if @waiting[at].link.size == size { found = at }
    at = @waiting[at].earlier
  }

  moved = @waiting[last].link
  replace(edit @waiting[found].link, moved)
}

// Moves to the front the threats that their pairs might want, and returns how many there are. Most
// are unwanted, in no pattern, so this tries the likeliest reason for each without a branch.
pub simd fn Pairs.sift<width>(self, edit offers: [Offer]) -> Size {
  simd512.enable()
  var left: Size = 0
  for at in 0..offers.size {
    offer = offers[at]
    (pair, mask) = (@pairs[offer.pair], @mask_of(offer.series))
    suspects = @suspects(pair.start, pair.count, mask.sketch())
    suspect = @links[Int(pair.start) + suspects.trailing_zeros() % lanes]
    is_outdone = (suspects != 0) & @mask_of(suspect).is_within(mask)
    is_surplus = (pair.threat_count >= @limits.threats) & pair.weak.is_within(mask)
    offers[left] = offer
    left += Int(not (is_outdone | is_surplus))
  }

  left
}

// Keeps each threat that its pair wants, and moves those to the front. Returns how many were kept,
// and how many openings they made.
pub simd fn Pairs.keep_threats<width>(
  edit self,
  edit offers: [Offer],
  edit openings: [Opening],
) -> (Size, Size) {
  simd512.enable()
  var kept_count: Size = 0, opening_count: Size = 0
  for at in 0..offers.size {
    offer = offers[at]
    mask = @mask_of(offer.series)
    sketch = mask.sketch()
    Pair { weak, start, count, threat_count, .. } = @pairs[offer.pair]
    is_crowded = count >= min(@limits.threats, lanes)
    if is_crowded | (@suspects(start, count, sketch) != 0) {
      if not @wants_threat(offer.pair, mask) { continue }
    }

    @append(offer.pair, offer.series, sketch)
    left = weak.intersection(mask)
    @pairs[offer.pair].weak = left
    @pairs[offer.pair].threat_count = threat_count + 1
    offers[kept_count] = offer
    kept_count += 1
    openings[opening_count] = Opening {
      pair: offer.pair,
      link_count: count + 1,
      kept_count: u32(kept_count),
    }

    opening_count += Int(left.is_empty())
  }

  (kept_count, opening_count)
}

inline fn Pairs.wants_threat<width>(self, id: PairId, mask: Mask<width>) -> Bool {
  pair = @pairs[id]
  if pair.threat_count >= @limits.threats and pair.weak.is_within(mask) { return false }
  for done in 0..Int(pair.count) by lanes {
    var suspects = @suspects(pair.start + done, pair.count - done, mask.sketch())
    while suspects != 0 {
      suspect = @links[pair.start + done + suspects.trailing_zeros()]
      if @mask_of(suspect).is_within(mask) { return false }
      suspects &= suspects - 1
    }
  }

  true
}

// Takes back the pair's last threat. The search can't go on afterward.
pub fn Pairs.drop_last_threat<width>(edit self, pair: PairId) { @pairs[pair].count -= 1 }

// Returns a bit for each of the first links from `start` that, by its sketch, could lie within a
// mask that has this one.
inline fn Pairs.suspects<width>(self, start: Size, count: Size, sketch: u64) -> u32 {
  row = @sketches[start..start + lanes]
  outside = ~sketch
  var found: u32 = 0
  for lane in 0..lanes {
    found |= if row[lane] & outside == 0 { u32(1) << lane } else { 0 }
  }

  found & ((u32(1) << min(count, lanes)) - 1)
}
