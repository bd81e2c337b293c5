// The firm links that end at each node, and the loop that tests them against each other.
import cpu/simd512
import ./agenda { Agenda }
import ./graph { Node }
import ./lineage { Spoke }
import ./mask { Mask }
import ./work { Work }

const lanes = 8

// Several of a hub's spokes, laid out so that one vector holds the same word of each of their
// masks. The masks leave out the hub's own bit.
data Block<width> { rows: [[u64; lanes]; width], spokes: [Spoke; lanes], next: u32 }

inline fn Block.empty<width>() -> Block<width> {
  Block { rows: [[0; lanes]; width], spokes: [0; lanes], next: 0 }
}

// A range of a hub's spokes, and the block that it starts in.
pub data Span { start: u32, end: u32, block: u32 }

pub inline fn Span.size(self) -> Int { Int(@end) - @start }

// All of a hub's spokes of one size, and the bits that they all have.
data Run<width> { shared: Mask<width>, span: Span, size: u32, earlier: u32? }

type Hub<width> {
  open: Run<width>,  // The spokes of the size that's being made.
  last_block: u32,
}

// A group's spokes of size 0, and those that have still to be joined to them.
data Group { touch_count: u32? = none, fresh_start: u32 = 0, fresh_block: u32 }

// Two spans of a hub whose spokes are to be tested against each other.
pub data Job { hub: Node, short: Span, long: Span }

inline fn Job.new(hub: Node, one: Span, other: Span) -> Job {
  (spans, shorter) = ([other, one], Int(one.size() < other.size()))
  Job { hub, short: spans[shorter], long: spans[1 - shorter] }
}

// A job that isn't due yet, by the numbers of its runs.
data Meeting { hub: Node, earlier: u32, later: u32 }

pub type Hubs<width> {
  bits: List<Mask<width>>,  // A group has none.
  hubs: List<Hub<width>>,
  groups: List<Group>,
  blocks: List<Block<width>> = [],  // Each hub's first block has the hub's number.
  runs: List<Run<width>> = [],
  meetings: Agenda<Meeting>,

  // Its first `opened_count` items are the hubs that have spokes of the size that's being made.
  opened: List<Node>,
  opened_count: Size = 0,

  // Scratch space for sorting jobs.
  due: List<Meeting> = [],
  places: List<u32>,
  busy: List<u64>,
}
  // Each hub's runs are chained from the newest to the oldest.
  claim every hub in @hubs { is_below(hub.open.earlier, @runs.size) }
  claim every at, run in @runs { is_below(run.earlier, at) }

spec fn is_below(run: u32?, limit: Int) -> Bool {
  if run is some(at) { at < limit }
}

pub fn Hubs.new<width>(node_count: Size, group_count: Size, likely_links: Size) -> Hubs<width> {
  var made = Hubs {
    bits: List.filled_by(node_count, node => {
      if node < group_count { Mask<width>.empty() } else { Mask<width>.of(node - group_count) }
    }),
    hubs: List.filled_by(node_count, node => {
      Hub { open: Run<width>.empty(0, u32(node), none), last_block: u32(node) }
    }),
    groups: List.filled_by(group_count, group => Group { fresh_block: u32(group) }),
    meetings: Agenda<Meeting>.new(likely_links),
    opened: List.filled(node_count + 1, Node(0)),
    places: List.filled(node_count, u32(0)),
    busy: List.filled(node_count.ceil_div(64), u64(0)),
  }

  made.runs.reserve(likely_links / 2)
  made.blocks.reserve(node_count + 2 * likely_links / lanes)
  made.blocks.grow_to(node_count, Block<width>.empty())
  made
}

inline fn Run.empty<width>(at: u32, block: u32, earlier: u32?) -> Run<width> {
  Run { shared: Mask<width>.full(), span: Span { start: at, end: at, block }, size: 0, earlier }
}

pub inline fn Hubs.bit<width>(self, node: Node) -> Mask<width> { @bits[node] }

pub inline fn Hubs.bits_of<width>(self, ends: (Node, Node)) -> Mask<width> {
  @bit(ends.0).union(@bit(ends.1))
}

pub inline fn Hubs.add<width>(edit self, node: Node, spoke: Spoke, mask: Mask<width>) {
  others = mask.without(@bits[node])
  edit hub = @hubs[node]
  lane = hub.open.span.end % lanes
  @opened[@opened_count] = node
  @opened_count += Int(hub.open.span.size() == 0)
  hub.open.span.end += 1
  hub.open.shared = hub.open.shared.intersection(others)
  edit block = @blocks[hub.last_block]
  block.spokes[lane] = spoke
  for word in 0..width { block.rows[word][lane] = others.words[word] }
  if lane == lanes - 1 { @add_block(node) }
}

simd fn Hubs.add_block<width>(edit self, node: Node) {
  added = u32(@blocks.size)
  full = replace(edit @hubs[node].last_block, added)
  @blocks[full].next = added
  @blocks.push(Block<width>.empty())
}

// Says that the spokes added since the last call have this size, and that there will be no more.
// Each hub's new run is due to meet its others at the size of the links that they'd make. If the
// work runs out, the search can't go on afterward.
pub simd fn Hubs.close<width>(edit self, size: u32, edit work: Work) {
  claim terminates

  if size == 0 {
    for node, edit group in @groups { group.touch_count = @hubs[node].open.span.end }
  }

  for node in @opened[..@opened_count] {
    if work.is_spent() { break }
    edit hub = @hubs[node]
    (later, shared) = (u32(@runs.size), hub.open.shared)
    @runs.push(Run { ..hub.open, size })
    hub.open = Run<width>.empty(hub.open.span.end, hub.last_block, later)

    // A group's meeting with its touches is already past, and `take_touch_job` has seen to it.
    with_middle = Int(size) + Int(node >= @groups.size)
    var next: u32? = later
    while next is some(earlier) {
      decreases if next is some(at) { at + 1 } else { 0 }

      work.spend(:visit, 1, width)
      other = @runs[earlier]
      next = other.earlier
      if other.shared.overlaps(shared) { continue }
      @meetings.add(with_middle + other.size, Meeting { hub: node, earlier, later })
    }
  }

  @opened_count = 0
}

pub fn Hubs.has_jobs_from<width>(self, size: Size) -> Bool { size < @meetings.end() }

// Lists the jobs that make links of this size, by hub and then by the size of their smaller run.
pub simd fn Hubs.list_jobs<width>(edit self, size: Size, edit jobs: List<Job>) {
  claim terminates

  @meetings.list_due(size, edit @due)
  for Meeting { hub, .. } in @due {
    @places[hub] += 1
    @busy[hub / 64] |= u64(1) << (hub % 64)
  }

  var total: u32 = 0
  for word, edit bits in @busy {
    while bits != 0 {
      decreases bits

      total += replace(edit @places[64 * word + bits.trailing_zeros()], total)
      bits &= bits - 1
    }
  }

  nothing = Span { start: 0, end: 0, block: 0 }
  jobs.truncate(total)
  jobs.grow_to(total, Job.new(0, nothing, nothing))
  for Meeting { hub, earlier, later } in @due {
    jobs[@places[hub]] = Job.new(hub, @runs[earlier].span, @runs[later].span)
    @places[hub] += 1
  }

  for meeting in @due { @places[meeting.hub] = 0 }
}

// Returns a job that joins a group's touches to the spokes that it has gained since the last one.
pub inline fn Hubs.take_touch_job<width>(edit self, node: Node) -> Job? {
  claim @room_to_touch() <= (old self).room_to_touch() - Int(result is not none)

  edit group = @groups[node]
  fresh = Span {
    start: group.fresh_start,
    end: @hubs[node].open.span.end,
    block: group.fresh_block,
  }

  if fresh.size() <= 0 { return none }
  (group.fresh_start, group.fresh_block) = (fresh.end, @hubs[node].last_block)
  Job.new(node, fresh, Span { start: 0, end: group.touch_count else fresh.end, block: node })
}

// How many more spokes the groups' jobs could take before they'd run out of numbers.
pub spec fn Hubs.room_to_touch<width>(self) -> Int {
  claim result >= 0

  @groups.sum(group => u32.max_value() - group.fresh_start)
}

// A reusable list of pairs of spokes. Only the first `count` are in use.
pub data Matches { firsts: List<Spoke> = [], seconds: List<Spoke> = [], count: Size = 0 }

// A batch of about this many matches stays in the nearest cache.
const batch_size = 512

// For each set of lanes, the numbers of those lanes.
const lanes_of: List<[u8; lanes]> = List.filled_by(1 << lanes, set => list_lanes(u8(set)))

fn list_lanes(set: u8) -> [u8; lanes] {
  var found = [u8(0); lanes], count = 0
  for lane in 0..lanes {
    if (set >> lane) & 1 == 0 { continue }
    found[count] = u8(lane)
    count += 1
  }

  found
}

// Replaces the matches with the jobs' next batch of pairs of spokes that don't overlap. Returns how
// many jobs are finished, and takes what it did of the next out of that job.
pub simd fn Hubs.match_batch<width>(
  self,
  edit jobs: [Job],
  edit matches: Matches,
  edit work: Work,
) -> Size {
  claim terminates
  claim result <= jobs.size

  // Each batch gets some of the first job done.
  claim if result == 0 and jobs.size > 0 { work_in_first(jobs) < work_in_first(old jobs) }

  simd512.enable()
  matches.count = 0
  var has_begun = false
  for finished, edit job in jobs {
    short = job.short
    var long = job.long
    while long.start < long.end {
      // The first block is always matched, even if the work is spent, so the job gets shorter.
      invariant long.end == job.long.end and long.start >= job.long.start
      invariant if finished == 0 and long.start == job.long.start { not has_begun }
      decreases max(long.size(), 0)

      if has_begun and (matches.count >= batch_size or work.is_spent()) {
        job.long = long
        return finished
      }

      has_begun = true
      work.spend(:lanes, short.size() + 1, width)
      room = matches.count + lanes * (short.size() + 1)
      if room > matches.firsts.size { matches.grow_to(2 * room) }
      matches.count = @match_block(
        short,
        long,
        edit matches.firsts[..room],
        edit matches.seconds[..room],
        matches.count,
      )
      long.start = (long.start / lanes + 1) * lanes
      long.block = @blocks[long.block].next
    }
  }

  jobs.size
}

pub spec fn work_in_first(jobs: [Job]) -> Int {
  if jobs.first() is some(job) { max(job.long.end - job.long.start, 0) } else { 0 }
}

fn Matches.grow_to(edit self, size: Size) {
  @firsts.grow_to(size, 0)
  @seconds.grow_to(size, 0)
}

// Matches the short span with the first block of the long one, and returns the new count.
inline fn Hubs.match_block<width>(
  self,
  short: Span,
  long: Span,
  edit firsts: [Spoke],
  edit seconds: [Spoke],
  take count: Size,
) -> Size {
  Block { rows, spokes, .. } = @blocks[long.block]
  base = Int(long.start / lanes * lanes)
  in_span = lanes_below(long.end - base) & ~lanes_below(long.start % lanes)

  // Within one span, a spoke only meets those before it.
  reach = Int(short.end != long.end) * long.end - base
  var at = short.block
  for first in Int(short.start)..short.end {
    probe = @blocks[at]
    lane = first % lanes
    apart = lanes_apart(rows, probe, lane) & in_span & lanes_below(first + reach)

    // Matches come in no pattern. So all lanes are stored, with the matches at the front, and the
    // rest are overwritten later.
    (chosen, spoke, next) = (lanes_of[apart], probe.spokes[lane], probe.next)
    edit first_places = firsts[count..count + lanes]
    edit second_places = seconds[count..count + lanes]
    for k in 0..lanes { first_places[k] = spoke }
    for k in 0..lanes { second_places[k] = spokes[chosen[k] % lanes] }
    count += apart.count_ones()
    at = if lane == lanes - 1 { next } else { at }
  }

  count
}

// Returns a bit for each lane whose number is less than the limit, which may be outside the block.
inline fn lanes_below(limit: Int) -> u32 { (u32(1) << limit.clamp(0, lanes)) - 1 }

// Returns a bit for each of the rows' masks that doesn't overlap one of another block's.
inline fn lanes_apart<width>(rows: [[u64; lanes]; width], probe: Block<width>, at: Size) -> u32 {
  var shared = [u64(0); lanes], apart: u32 = 0
  for word in 0..width {
    bits = probe.rows[word][at]
    for lane in 0..lanes { shared[lane] |= rows[word][lane] & bits }
  }

  for lane in 0..lanes {
    apart |= if shared[lane] == 0 { u32(1) << lane } else { 0 }
  }

  apart
}
