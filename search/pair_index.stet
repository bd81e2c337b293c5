// Numbers the pairs of nodes that have links.
import hint
import ./graph { Node }

// Pairs of the first nodes are looked up in a triangular table, which covers any usual board. Its
// size grows with their number squared, so the rest go in a Map.
const max_table_side = 1024

// The table holds one more than each pair's number, so that 0 means none.
pub type PairIndex { table: List<u32>, others: Map<(Node, Node), u32> = Map() }

pub fn PairIndex.new(node_count: Size) -> PairIndex {
  side = min(node_count, max_table_side)
  PairIndex { table: List.filled(side * (side + 1) / 2, u32(0)) }
}

// Returns the number of a pair of nodes, which may be in either order. A new pair gets `next`.
pub inline fn PairIndex.number(edit self, a: Node, b: Node, next: u32) -> u32 {
  (low, high) = (min(a, b), max(a, b))
  if high >= max_table_side { return @number_beyond_table(low, high, next) }
  edit slot = @table[Int(high) * (high + 1) / 2 + low]
  fresh = next + 1
  slot = if slot == 0 { fresh } else { slot }
  slot - 1
}

fn PairIndex.number_beyond_table(edit self, low: Node, high: Node, next: u32) -> u32 {
  hint.no_inline()
  @others.get_or_insert((low, high), next)
}

// Visits each numbered pair of the first nodes, with the lower node first.
pub fn PairIndex.each_below(self, node_count: Size, visit: fn((Node, Node), u32)) {
  for high in 0..min(node_count, max_table_side) {
    for low, slot in @table[high * (high + 1) / 2..][..high] {
      if slot != 0 { visit((Node(low), Node(high)), slot - 1) }
    }
  }

  for ends, pair in @others {
    if ends.1 < node_count { visit(ends, pair) }
  }
}
