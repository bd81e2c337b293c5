// The links that the search keeps between each pair of nodes, and the rules for trimming them.
//
// A link's mask has the bits of its carrier, and also those of its ends if they're empty cells. So
// one test shows that two links neither overlap nor run over each other's ends. A link's size
// counts only its carrier.
import cpu/simd512
import ./graph { Node }
import ./hubs { Hubs }
import ./limits { Limits }
import ./lineage { BundleId, Lineage, Series, Spoke, reversed }
import ./mask { Mask }
import ./pair_index { PairIndex, Slot }
import ./work { Work }

part proofs/pairs

pub type PairId = u32

// Two numbers stand for no real pair: one that has no links yet, and a group paired with itself.
const no_links = 0
const same_ends = 1

// A series that the search has found, and the slot of its ends.
pub data Offer { series: Series, slot: Slot }

// A threat that left its pair's threats with no cell in common. It's the last of the pair's first
// `link_count` links, and the last of the batch's first `kept_count` threats.
pub data Opening { slot: Slot, pair: PairId, link_count: u32, kept_count: u32 }

// A firm link that waits for the search to reach its size.
pub data Queued<width> { mask: Mask<width>, size: u32, bundle: BundleId }

data Waiting<width> { link: Queued<width>, earlier: u32 }

data Pair<width> {
  // No threat that has all of these bits is wanted. It's the reason that the last one was refused,
  // which is the likeliest reason for the next.
  veto: Mask<width>,
  weak: Mask<width>,  // The cells that all of its threats need.
  start: u32,         // Where its links are in the pool.
  count: u32 = 0,
  threat_count: u32 = 0,

  // Its firm links, and its queued ones, are each chained from the newest. They count from 1, and 0
  // ends a chain.
  last_firm: u32 = 0,
  last_waiting: u32 = 0,
}

// A pair starts with room for this many links, and moves to twice the room when that's full.
const first_room = 4

// How many sketches are tested at once. The pool has this many spare places at its end.
const lanes = 16

// The pool grows by this many places at a time, so that little of it is touched before it's used.
const pool_step = 256

pub type Pairs<width> {
  limits: Limits,
  pub index: PairIndex,
  pairs: List<Pair<width>>,
  masks: List<Mask<width>> = [],  // For each firm link. A threat's is the union of two of them.

  // The pool has each pair's links in a row, oldest first. A firm link is listed as both of its own
  // spokes, which gives the right mask and ends.
  links: List<Series> = [],
  sketches: List<u64> = [],
  pool_used: u32 = 0,

  earlier_firm: List<u32> = [],  // For each firm link, the one before it in its pair.
  waiting: List<Waiting<width>>,
  last_vacant: u32 = 0,  // The unused items of `waiting` are chained too.
  places: ProofOnly<List<Place>> = proof_only(grown([])),  // For each item of `waiting`.
}
  // No chain has a loop.
  claim @earlier_firm.size == @masks.size
  claim every at, earlier in @earlier_firm { earlier <= at }
  claim every pair in @pairs { pair.last_firm <= @masks.size }
  claim @places.size == @waiting.size >= 1 and is_held(@places, @last_vacant, :vacant)
  claim every place in @places { place.depth >= 0 }
  claim every id, pair in @pairs { is_held(@places, pair.last_waiting, :pair(id)) }
  claim every at in 1..@waiting.size {
    earlier = @waiting[at].earlier
    is_held(@places, earlier, :item(at)) and @places[earlier].depth < @places[at].depth
  }

const unused = Series { first: 0, second: 0 }

pub fn Pairs.new<width>(
  limits: Limits,
  node_count: Size,
  group_count: Size,
  likely_links: Size,
) -> Pairs<width> {
  var made = Pairs {
    limits,
    index: PairIndex.new(node_count),
    pairs: [Mask<width>.full(), Mask<width>.empty()].map(veto => Pair {
      veto,
      weak: veto,
      start: 0,
    }),
    waiting: [
      Waiting { link: Queued { mask: Mask<width>.full(), size: 0, bundle: 0 }, earlier: 0 },
    ],
  }

  for group in 0..group_count {
    slot = made.index.slot(Node(group), Node(group))
    made.index.numbers[slot] = same_ends
  }

  made.pairs.reserve(likely_links + likely_links / 4)
  made.links.reserve(9 * likely_links)
  made.sketches.reserve(9 * likely_links)
  made.masks.reserve(likely_links)
  made.earlier_firm.reserve(likely_links)
  made.waiting.reserve(likely_links / 4)
  made
}

pub inline fn is_firm(link: Series) -> Bool { link.first == reversed(link.second) }

// Makes sure that the pool has this many unused places.
inline fn Pairs.make_room<width>(edit self, places: Size) {
  if @pool_used + places + lanes > @links.size {
    @grow_pool(@pool_used + places + lanes + pool_step)
  }
}

fn Pairs.grow_pool<width>(edit self, size: Size) {
  @links.grow_to(size, unused)
  @sketches.grow_to(size, 0)
}

inline fn Pairs.add_pair<width>(
  edit self,
  slot: Slot,
  link: Series,
  mask: Mask<width>,
  weak: Mask<width>,
  threat_count: u32,
) -> PairId {
  @make_room(first_room)
  (id, start) = (PairId(@pairs.size), @pool_used)
  @index.numbers[slot] = id
  @pairs.push(Pair { veto: mask, weak, start, count: 1, threat_count })
  @links[start] = link
  @sketches[start] = mask.sketch()
  @pool_used += first_room
  id
}

// The pair's firm links and threats, oldest first.
pub inline fn Pairs.links_of<width>(self, pair: PairId) -> [Series] {
  start = Int(@pairs[pair].start)
  @links[start..start + @pairs[pair].count]
}

pub inline fn Pairs.mask_of<width>(self, link: Series) -> Mask<width> {
  @masks[link.first / 2].union(@masks[link.second / 2])
}

inline fn Pairs.append<width>(edit self, id: PairId, link: Series, sketch: u64) {
  count = @pairs[id].count
  if is_out_of_room(count) { @move_to_more_room(id) }
  at = Int(@pairs[id].start) + count
  @links[at] = link
  @sketches[at] = sketch
  @pairs[id].count = count + 1
}

// A pair's room is full at each power of two from `first_room` on. This takes only one branch.
inline fn is_out_of_room(count: u32) -> Bool { count & ((count - 1) | (first_room - 1)) == 0 }

fn Pairs.move_to_more_room<width>(edit self, id: PairId) {
  Pair { start, count, .. } = @pairs[id]
  moved = @pool_used
  @make_room(2 * Int(count))
  @pool_used += 2 * count
  @links.copy_items(start, moved, count)
  @sketches.copy_items(start, moved, count)
  @pairs[id].start = moved
}

pub fn Pairs.are_linked<width>(edit self, a: Node, b: Node) -> Bool {
  slot = @index.slot(a, b)
  @pairs[@index.numbers[slot]].last_firm != 0
}

pub inline fn Pairs.wants_firm<width>(
  self,
  slot: Slot,
  mask: Mask<width>,
  edit work: Work,
) -> Bool {
  claim terminates

  pair = @index.numbers[slot]
  if pair == same_ends { return false }
  var at = @pairs[pair].last_firm, shared = Mask<width>.full(), count = 0
  while at != 0 {
    decreases at

    work.spend(:visit, 1, width)
    if @masks[at - 1].is_within(mask) { return false }
    shared = shared.intersection(@masks[at - 1])
    count += 1
    at = @earlier_firm[at - 1]
  }

  count < @limits.firm_links or not shared.is_within(mask)
}

// Firm links have to be added in the order of their spokes.
pub inline fn Pairs.add_firm<width>(
  edit self,
  slot: Slot,
  spoke: Spoke,
  mask: Mask<width>,
  ends: Mask<width>,
) {
  link = Series { first: spoke, second: reversed(spoke) }
  var pair = @index.numbers[slot]
  if pair == no_links {
    pair = @add_pair(slot, link, mask, Mask<width>.full().without(ends), threat_count: 0)
  } else {
    @append(pair, link, mask.sketch())
  }

  @masks.push(mask)
  @earlier_firm.push(replace(edit @pairs[pair].last_firm, u32(@masks.size)))
}

pub inline fn Pairs.queue<width>(edit self, pair: PairId, link: Queued<width>) {
  item = Waiting { link, earlier: @pairs[pair].last_waiting }
  if @last_vacant == 0 {
    @pairs[pair].last_waiting = u32(@waiting.size)
    @places = proof_only(rechained(grown(@places), @waiting.size, :pair(pair), 0, item.earlier))
    @waiting.push(item)
  } else {
    at = replace(edit @last_vacant, @waiting[@last_vacant].earlier)
    @pairs[pair].last_waiting = at
    @places = proof_only(rechained(@places, at, :pair(pair), @last_vacant, item.earlier))
    @waiting[at] = item
  }
}

pub inline fn Pairs.each_queued<width>(self, pair: PairId, visit: fn(Queued<width>)) {
  var at = @pairs[pair].last_waiting
  while at != 0 {
    decreases @places[at].depth

    visit(@waiting[at].link)
    at = @waiting[at].earlier
  }
}

// Removes the pair's first queued link of this size, and puts its last one in that place.
pub inline fn Pairs.take_queued<width>(
  edit self,
  pair: PairId,
  size: Size,
  edit work: Work,
) -> Queued<width> {
  require @pairs[pair].last_waiting != 0
  claim terminates

  last = @pairs[pair].last_waiting
  var found = last, at = @waiting[last].earlier
  @pairs[pair].last_waiting = at
  while at != 0 {
    decreases @places[at].depth

    work.spend(:visit, 1, width)
    if @waiting[at].link.size == size { found = at }
    at = @waiting[at].earlier
  }

  @places = proof_only(rechained(@places, last, :vacant, @waiting[last].earlier, @last_vacant))
  @waiting[last].earlier = replace(edit @last_vacant, last)
  moved = @waiting[last].link
  replace(edit @waiting[found].link, moved)
}

// Lists the threats that their pairs don't veto, and returns how many there are. About half are
// vetoed, in no pattern, so it doesn't branch on that.
pub simd fn Pairs.sift<width>(
  self,
  firsts: [Spoke],
  seconds: [Spoke],
  slots: [Slot],
  edit offers: [Offer],
) -> Size {
  require firsts.size == slots.size, seconds.size == slots.size, offers.size == slots.size

  var left: Size = 0
  for at, slot in slots {
    (series, pair) = (Series { first: firsts[at], second: seconds[at] }, @index.numbers[slot])
    offers[left] = Offer { series, slot }
    left += Int((pair == no_links) | (not @pairs[pair].veto.is_within(@mask_of(series))))
  }

  left
}

// Keeps each threat that its pair wants, and moves those to the front. Returns how many were kept,
// and how many openings they made.
pub simd fn Pairs.keep_threats<width>(
  edit self,
  made: Lineage,
  nodes: Hubs<width>,
  edit offers: [Offer],
  edit openings: [Opening],
  edit work: Work,
) -> (Size, Size) {
  simd512.enable()
  var kept_count: Size = 0, opening_count: Size = 0
  for at in 0..offers.size {
    if work.is_spent() { break }
    offer = offers[at]
    mask = @mask_of(offer.series)
    id = @index.numbers[offer.slot]
    offers[kept_count] = offer
    if id == no_links {
      carrier = mask.without(nodes.bits_of(made.ends(offer.series)))
      work.spend(:keep, 1, width)
      _ = @add_pair(offer.slot, offer.series, mask, carrier, threat_count: 1)
      kept_count += 1
      continue
    }

    if not @wants_threat(id, mask, edit work) { continue }
    work.spend(:keep, 1, width)
    @append(id, offer.series, mask.sketch())
    edit pair = @pairs[id]
    pair.weak = pair.weak.intersection(mask)
    pair.threat_count += 1
    kept_count += 1
    openings[opening_count] = Opening {
      slot: offer.slot,
      pair: id,
      link_count: pair.count,
      kept_count: u32(kept_count),
    }

    opening_count += Int(pair.weak.is_empty())
  }

  (kept_count, opening_count)
}

inline fn Pairs.wants_threat<width>(
  edit self,
  id: PairId,
  mask: Mask<width>,
  edit work: Work,
) -> Bool {
  claim terminates

  Pair { weak, start, count, threat_count, .. } = @pairs[id]
  if threat_count >= @limits.threats and weak.is_within(mask) {
    @pairs[id].veto = weak
    return false
  }

  var from = Int(start)
  end = from + count
  loop {
    decreases max(end - from, 0)

    work.spend(:lanes, 1, width)
    var suspects = @suspects(from, end - from, mask.sketch())
    while suspects != 0 {
      decreases suspects

      work.spend(:visit, 1, width)
      suspect = @mask_of(@links[from + suspects.trailing_zeros()])
      if suspect.is_within(mask) {
        @pairs[id].veto = suspect
        return false
      }

      suspects &= suspects - 1
    }

    from += lanes
    if from >= end { return true }
  }
}

// Takes back the pair's last threat. The search can't go on afterward.
pub fn Pairs.drop_last_threat<width>(edit self, slot: Slot) {
  @pairs[@index.numbers[slot]].count -= 1
}

// Returns a bit for each of the first links from `start` that, by its sketch, could lie within a
// mask that has this one.
inline fn Pairs.suspects<width>(self, start: Size, count: Size, sketch: u64) -> u32 {
  row = @sketches[start..start + lanes]
  outside = ~sketch
  var found: u32 = 0
  for lane in 0..lanes {
    found |= if row[lane] & outside == 0 { u32(1) << lane } else { 0 }
  }

  found & ((u32(1) << min(count, lanes)) - 1)
}
