// Gives each pair of nodes a slot, which holds the pair's number, or 0 until it has one.
import cpu/simd
import ./graph { Node }
import ./lineage { Spoke }

// Pairs of the first nodes have their slots in a triangular table, which covers any usual board.
// Its size grows with their number squared, so the rest get slots after it, as they're needed.
const max_table_side = 1024
const table_end = max_table_side * (max_table_side + 1) / 2

const lanes = 8

pub type Slot = u32

pub type PairIndex { pub numbers: List<u32>, others: Map<(Node, Node), Slot> = Map() }

pub fn PairIndex.new(node_count: Size) -> PairIndex {
  side = min(node_count, max_table_side)
  PairIndex { numbers: List.filled(side * (side + 1) / 2, u32(0)) }
}

// This is at least `table_end` if either node is beyond the table.
inline fn table_slot(a: Node, b: Node) -> Slot {
  (low, high) = (min(min(a, b), max_table_side), min(max(a, b), max_table_side))
  high * (high + 1) / 2 + low
}

// Says whether every pair is sure to have its slot in the table.
pub inline fn PairIndex.fits_table(self) -> Bool { @numbers.size < table_end }

// The nodes may be in either order.
pub inline fn PairIndex.slot(edit self, a: Node, b: Node) -> Slot {
  slot = table_slot(a, b)
  if slot < table_end { slot } else { @slot_beyond_table(min(a, b), max(a, b)) }
}

fn PairIndex.slot_beyond_table(edit self, low: Node, high: Node) -> Slot {
  slot = @others.get_or_insert((low, high), Slot(@numbers.size))
  if slot == @numbers.size { @numbers.push(0) }
  slot
}

// Finds the slot for the far ends of each two spokes.
pub simd fn PairIndex.find_slots(
  edit self,
  far_ends: [Node],
  firsts: [Spoke],
  seconds: [Spoke],
  edit slots: [Slot],
) {
  require firsts.size == slots.size, seconds.size == slots.size

  simd.enable_gathers()
  var done: Size = 0
  fits_table = @fits_table()
  while fits_table and done + lanes <= slots.size {
    var starts = [u32(0); lanes], ends = [u32(0); lanes]
    for lane in 0..lanes {
      (starts[lane], ends[lane]) = (firsts[done + lane], seconds[done + lane])
    }

    for lane in 0..lanes { starts[lane] = far_ends[Int(starts[lane])] }
    for lane in 0..lanes { ends[lane] = far_ends[Int(ends[lane])] }
    for lane in 0..lanes { slots[done + lane] = table_slot(starts[lane], ends[lane]) }
    done += lanes
  }

  for at in done..slots.size {
    slots[at] = @slot(far_ends[firsts[at]], far_ends[seconds[at]])
  }
}

// Visits each numbered pair of the first nodes, with the lower node first.
pub fn PairIndex.each_below(self, node_count: Size, visit: fn((Node, Node), u32)) {
  for high in 0..min(node_count, max_table_side) {
    for low, pair in @numbers[high * (high + 1) / 2..][..high] {
      if pair != 0 { visit((Node(low), Node(high)), pair) }
    }
  }

  for (low, high), slot in @others {
    if low < high < node_count and @numbers[slot] != 0 { visit((low, high), @numbers[slot]) }
  }
}
