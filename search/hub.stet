// The firm links that end at one node, and the loop that tests them against each other.
import ./findings { LinkId }
import ./graph { Node }
import ./mask { Mask }

// A firm link, as seen from one of its ends. Its mask leaves out that end's bit.
pub data Spoke<width> { mask: Mask<width>, id: LinkId, far: Node }

// A range of a hub's spokes.
pub data Span { start: Size, end: Size }

pub inline fn Span.size(self) -> Int { @end - @start }

const lanes = 8

pub type Hub<width> {
  pub readonly bit: Mask<width>,  // A group has none.
  pub readonly spokes: List<Spoke<width>> = [],
  starts: List<Size> = [],  // The spokes of size s begin at starts[s].

  // The spokes' masks again, laid out so that one vector holds the same word of several of them.
  blocks: List<[[u64; lanes]; width]> = [],
}

pub fn Hub.new<width>(bit: Mask<width>) -> Hub<width> { Hub { bit } }

pub inline fn Hub.of_size<width>(self, size: Size) -> Span {
  Span { start: @starts.get(size) else @spokes.size, end: @starts.get(size + 1) else @spokes.size }
}

// This is -1 if it has no spokes.
pub inline fn Hub.largest_size<width>(self) -> Int { @starts.size - 1 }

pub fn Hub.add<width>(edit self, mask: Mask<width>, id: LinkId, far: Node, size: Size) {
  require size >= @largest_size()

  @starts.grow_to(size + 1, @spokes.size)
  (spoke, at) = (Spoke { mask: mask.without(@bit), id, far }, @spokes.size)
  @spokes.push(spoke)
  if at % lanes == 0 { @blocks.push([[0; lanes]; width]) }
  for word in 0..width {
    @blocks[at / lanes][word][at % lanes] = spoke.mask.words[word]
  }
}

// The spoke `first` doesn't overlap the spoke `base + k`, for each bit k of `others`.
data Match { first: u32, base: u32, others: u32 }

// A reusable list of pairs of spokes. Only its first `count` slots are in use.
pub type Matches { slots: List<Match> = [], count: Size = 0 }

pub fn Matches.new() -> Matches { Matches {} }

// Visits each pair of spokes by their indexes, and leaves the list empty.
pub inline fn Matches.drain(edit self, visit: fn(Size, Size)) {
  for Match { first, base, others } in @slots[..@count] {
    var left = others
    while left != 0 {
      visit(first, base + left.trailing_zeros())
      left &= left - 1
    }
  }

  @count = 0
}

// Adds the pairs of spokes that don't overlap, and whose sizes are at least `least` and add up to
// `total`.
pub simd fn Hub.match_sizes<width>(self, total: Size, least: Size, edit matches: Matches) {
  for size in max(least, total - @largest_size())..total / 2 + 1 {
    @match_spans(@of_size(size), @of_size(total - size), edit matches)
  }
}

// Adds the pairs of a spoke in the span and a touch that it doesn't run over.
pub simd fn Hub.match_touches<width>(self, span: Span, edit matches: Matches) {
  @match_spans(span, @of_size(0), edit matches)
}

// The spans are either apart or the same.
inline fn Hub.match_spans<width>(self, one: Span, other: Span, edit matches: Matches) {
  (short, long) = if one.size() < other.size() { (one, other) } else { (other, one) }
  if short.size() == 0 { return }
  for block in long.start / lanes..long.end.ceil_div(lanes) {
    base = block * lanes
    rows = @blocks[block]
    in_span = lanes_below(long.end - base) & ~lanes_below(long.start - base)
    matches.slots.grow_to(matches.count + short.size(), Match { first: 0, base: 0, others: 0 })

    // Matches come in no pattern. So each is stored without a branch, and an empty one is then
    // overwritten.
    edit slots = matches.slots[matches.count..]
    var found = 0
    for offset, spoke in @spokes[short.start..short.end] {
      first = short.start + offset
      var others = lanes_apart(rows, spoke.mask) & in_span
      if one.start == other.start { others &= lanes_below(first - base) }
      slots[found] = Match { first: u32(first), base: u32(base), others }
      found += Int(others != 0)
    }

    matches.count += found
  }
}

// Returns a bit for each lane whose number is less than the limit, which may be outside the block.
inline fn lanes_below(limit: Int) -> u32 { (u32(1) << limit.clamp(0, lanes)) - 1 }

// Returns a bit for each of a block's masks that doesn't overlap the probe.
inline fn lanes_apart<width>(rows: [[u64; lanes]; width], probe: Mask<width>) -> u32 {
  var shared = [u64(0); lanes], apart: u32 = 0
  for word in 0..width {
    for lane in 0..lanes { shared[lane] |= rows[word][lane] & probe.words[word] }
  }

  for lane in 0..lanes {
    apart |= if shared[lane] == 0 { u32(1) << lane } else { 0 }
  }

  apart
}
