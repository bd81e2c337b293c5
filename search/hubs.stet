// The firm links that end at each node, and the loop that tests them against each other.
import hint
import cpu/simd512
import ./agenda { Agenda }
import ./graph { Node }
import ./lineage { Spoke }
import ./mask { Mask }

const lanes = 8

// Several spokes, laid out so that one vector holds the same word of each of their masks. The masks
// leave out the hub's own bit.
data Block<width> { rows: [[u64; lanes]; width], spokes: [Spoke; lanes] }

// A range of a hub's spokes.
pub data Span { start: u32, end: u32 }

pub inline fn Span.size(self) -> Int { Int(@end) - @start }

// All of a hub's spokes of one size.
data Run<width> { shared: Mask<width>, span: Span, size: u32, earlier: u32? }

type Hub<width> {
  bit: Mask<width>,  // A group has none.
  blocks: List<Block<width>> = [],
  open: Span = Span { start: 0, end: 0 },  // The spokes of the size that's being made.
  open_shared: Mask<width>,                // The bits that they all have.
  touch_count: u32? = none,                // It's known once size 0 is closed.
  last_run: u32? = none,
}

// Two spans of a hub whose spokes are to be tested against each other.
pub data Job { hub: Node, one: Span, other: Span }

pub type Hubs<width> {
  group_count: Size,
  hubs: List<Hub<width>>,
  runs: List<Run<width>> = [],
  jobs: Agenda<Job> = Agenda.new(),

  // Its first `opened_count` items are the hubs that have spokes of the size that's being made.
  opened: List<Node>,
  opened_count: Size = 0,

  // Scratch space for sorting jobs.
  unsorted: List<Job> = [],
  places: List<u32>,
}

pub fn Hubs.new<width>(node_count: Size, group_count: Size) -> Hubs<width> {
  hubs = List.filled_by(node_count, node => {
    bit = if node < group_count { Mask<width>.empty() } else { Mask<width>.of(node - group_count) }
    Hub { bit, open_shared: Mask<width>.full() }
  })

  Hubs {
    group_count,
    hubs,
    opened: List.filled(node_count + 1, Node(0)),
    places: List.filled(node_count, u32(0)),
  }
}

pub inline fn Hubs.bit<width>(self, node: Node) -> Mask<width> { @hubs[node].bit }

pub inline fn Hubs.bits<width>(self, ends: (Node, Node)) -> Mask<width> {
  @bit(ends.0).union(@bit(ends.1))
}

pub inline fn Hubs.add<width>(edit self, node: Node, spoke: Spoke, mask: Mask<width>) {
  edit hub = @hubs[node]
  (at, others) = (hub.open.end, mask.without(hub.bit))
  @opened[@opened_count] = node
  @opened_count += Int(hub.open.start == at)
  hub.open.end += 1
  hub.open_shared = hub.open_shared.intersection(others)
  if at % lanes == 0 {
    hub.blocks.push(Block { rows: [[0; lanes]; width], spokes: [0; lanes] })
  }

  edit block = hub.blocks[at / lanes]
  block.spokes[at % lanes] = spoke
  for word in 0..width { block.rows[word][at % lanes] = others.words[word] }
}

// Says that the spokes added since the last call have this size, and that there will be no more.
// Each hub's new run is due to meet its others at the size of the links that they'd make.
pub simd fn Hubs.close<width>(edit self, size: u32) {
  for node in @opened[..@opened_count] {
    edit hub = @hubs[node]
    run = Run { shared: hub.open_shared, span: hub.open, size, earlier: hub.last_run }
    hub.last_run = u32(@runs.size)
    @runs.push(run)
    hub.open.start = hub.open.end
    hub.open_shared = Mask<width>.full()
    if size == 0 { hub.touch_count = hub.open.end }

    with_middle = Int(size) + Int(node >= @group_count)
    var next = hub.last_run
    while next is some(at) {
      other = @runs[at]
      next = other.earlier
      if other.shared.overlaps(run.shared) { continue }
      @jobs.add(with_middle + other.size, Job { hub: node, one: other.span, other: run.span })
    }
  }

  @opened_count = 0
}

pub fn Hubs.has_jobs_from<width>(self, size: Size) -> Bool { size < @jobs.end() }

// Lists the jobs that make links of this size, by hub and then by the size of their smaller run.
pub fn Hubs.list_jobs<width>(edit self, size: Size, edit sorted: List<Job>) {
  @jobs.list_due(size, edit @unsorted)
  sorted.clear()
  sorted.extend(@unsorted)
  if sorted.size <= 1 { return }
  edit places = @places[..]
  places.fill(0)
  for job in @unsorted { places[job.hub] += 1 }
  var total: u32 = 0
  for edit place in places { (place, total) = (total, total + place) }
  for job in @unsorted {
    sorted[places[job.hub]] = job
    places[job.hub] += 1
  }
}

// Returns the job that joins a group's touches to its open spokes, apart from the first `done`.
pub inline fn Hubs.touch_job<width>(self, group: Node, done: u32) -> Job {
  hub = @hubs[group]
  touches = Span { start: 0, end: hub.touch_count else hub.open.end }
  Job { hub: group, one: Span { start: done, end: hub.open.end }, other: touches }
}

// A reusable list of pairs of spokes. Only the first `count` are in use.
pub data Matches { firsts: List<Spoke> = [], seconds: List<Spoke> = [], count: Size = 0 }

// A batch of this many matches stays in the nearest cache.
const batch_size = 256

// For each set of lanes, the numbers of those lanes.
const lanes_of: List<[u8; lanes]> = List.filled_by(1 << lanes, set => list_lanes(u8(set)))

fn list_lanes(set: u8) -> [u8; lanes] {
  var found = [u8(0); lanes], count = 0
  for lane in 0..lanes {
    if (set >> lane) & 1 == 0 { continue }
    found[count] = u8(lane)
    count += 1
  }

  found
}

// How far a list of jobs has been done: the job, and how many of its blocks.
pub data Progress { job: Size = 0, blocks: Size = 0 }

// Replaces the matches with the next batch of pairs of spokes that don't overlap.
pub simd fn Hubs.match_batch<width>(
  self,
  jobs: [Job],
  edit progress: Progress,
  edit matches: Matches,
) {
  hint.no_inline()
  simd512.enable()
  var count = 0, skipped = progress.blocks
  for at in progress.job..jobs.size {
    Job { hub, one, other } = jobs[at]
    spans = [one, other]
    (short, long) = (spans[Int(one.size() >= other.size())], spans[Int(one.size() < other.size())])
    blocks = @hubs[hub].blocks[..]

    // Within one span, a spoke only meets those before it.
    reach = if one.start == other.start { 0 } else { Int(long.end) }
    for number in long.start / lanes + skipped..Int(long.end).ceil_div(lanes) {
      if count >= batch_size {
        (progress, matches.count) =
          (Progress { job: at, blocks: number - long.start / lanes }, count)
        return
      }

      room = count + lanes * short.size()
      if room > matches.firsts.size {
        matches.firsts.grow_to(2 * room, 0)
        matches.seconds.grow_to(2 * room, 0)
      }

      base = number * lanes
      Block { rows, spokes } = blocks[number]
      in_span = lanes_below(long.end - base) & ~lanes_below(long.start - base)
      edit firsts = matches.firsts[..room]
      edit seconds = matches.seconds[..room]
      for first in Int(short.start)..short.end {
        probe = blocks[first / lanes]
        apart =
          lanes_apart(rows, probe, first % lanes) & in_span & lanes_below(first + reach - base)

        // Matches come in no pattern. So all lanes are stored, with the matches at the front, and
        // the rest are overwritten later.
        chosen = lanes_of[apart]
        spoke = probe.spokes[first % lanes]
        edit first_slots = firsts[count..count + lanes]
        edit second_slots = seconds[count..count + lanes]
        for lane in 0..lanes { first_slots[lane] = spoke }
        for lane in 0..lanes { second_slots[lane] = spokes[chosen[lane] % lanes] }
        count += apart.count_ones()
      }
    }

    skipped = 0
  }

  (progress, matches.count) = (Progress { job: jobs.size }, count)
}

// Returns a bit for each lane whose number is less than the limit, which may be outside the block.
inline fn lanes_below(limit: Int) -> u32 { (u32(1) << limit.clamp(0, lanes)) - 1 }

// Returns a bit for each of the rows' masks that doesn't overlap one of another block's.
inline fn lanes_apart<width>(rows: [[u64; lanes]; width], probe: Block<width>, at: Size) -> u32 {
  var shared = [u64(0); lanes], apart: u32 = 0
  for word in 0..width {
    bits = probe.rows[word][at]
    for lane in 0..lanes { shared[lane] |= rows[word][lane] & bits }
  }

  for lane in 0..lanes {
    apart |= if shared[lane] == 0 { u32(1) << lane } else { 0 }
  }

  apart
}
