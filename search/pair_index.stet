// Numbers the pairs of nodes that have links.
import ./graph { Node }

// Pairs of the first nodes are looked up in a plain table, which covers any usual board. Its size
// is their number squared, so the rest go in a Map.
const max_table_side = 1024
const absent = u32.max_value()

pub type PairIndex { side: Size, table: List<u32>, others: Map<(Node, Node), u32> = Map() }

pub fn PairIndex.new(node_count: Size) -> PairIndex {
  side = min(node_count, max_table_side)
  PairIndex { side, table: List.filled(side * side, absent) }
}

// The nodes may be in either order.
pub inline fn PairIndex.get(self, a: Node, b: Node) -> u32? {
  if a >= @side or b >= @side { return @others.get((min(a, b), max(a, b))) }
  pair = @table[@side * a + b]
  if pair == absent { none } else { pair }
}

pub fn PairIndex.put(edit self, a: Node, b: Node, pair: u32) {
  require pair != absent

  if a >= @side or b >= @side {
    @others[(min(a, b), max(a, b))] = pair
  } else {
    @table[@side * a + b] = pair
    @table[@side * b + a] = pair
  }
}
