// A depth-first tree of a graph. Each edge either leads down the tree, or back up to an ancestor.

pub type Node = Size
pub type EdgeId = Size

pub data Edge {
  from: Node,
  to: Node,
  is_back: Bool,
  depth: Size,  // The depth of `from`.

  // The two least depths that this edge, or one below it, leads back to. Neither exceeds `depth`.
  low: Size,
  second_low: Size,
}

// Says whether it leads, in the end, back to a node above its start.
pub fn Edge.leads_above(self) -> Bool { @low < @depth }

// Of two edges that leave a node and return on the same side, the one with more goes inside.
pub fn Edge.nesting(self) -> Int { 2 * @low + 1 + Int(@second_low < @depth) }

pub type Tree {
  root: Node,
  pub readonly edges: List<Edge> = [],
  pub readonly parent_edges: List<EdgeId?>,

  // For each node, the one that it is or hangs from. Any will do for a part that isn't reached.
  pub readonly hosts: List<Node>,
  leaving: List<List<EdgeId>>,  // The edges from each node, without those of hanging parts.
}

// No edge may be listed twice for one node, and the root must not be the only way between two
// parts.
pub fn Tree.new(neighbors_of: [List<Node>], root: Node) -> Tree {
  node_count = neighbors_of.size
  var tree = Tree {
    root,
    parent_edges: List<EdgeId?>.filled(node_count, none),
    hosts: List<Node>.filled(node_count, 0),
    leaving: List.filled(node_count, List<EdgeId>()),
  }

  tree.find_edges(neighbors_of)
  tree.find_hosts()
  tree
}

data Visit { node: Node, tried: Size = 0 }

fn Tree.find_edges(edit self, neighbors_of: [List<Node>]) {
  var depths = List<Size?>.filled(neighbors_of.size, none)
  var path: List<Visit> = [Visit { node: @root }]
  while path.last() is some(Visit { node, tried }) {
    (depth, id) = (path.size - 1, @edges.size)
    depths[node] = depth
    next = neighbors_of[node].get(tried) else {
      path.pop()
      if @parent_edges[node] is some(finished) { @pass_lows_up(finished) }
      continue
    }

    path[depth].tried += 1
    edge = Edge { from: node, to: next, is_back: false, depth, low: depth, second_low: depth }
    if depths[next] is none {
      @edges.push(edge)
      @parent_edges[next] = id
      path.push(Visit { node: next })
    } else if depths[next] is some(low) and low < depth - 1 {
      @edges.push(Edge { ..edge, is_back: true, low })
      @pass_lows_up(id)
    }
  }
}

fn Tree.pass_lows_up(edit self, id: EdgeId) {
  Edge { from, low, second_low, .. } = @edges[id]
  parent_id = @parent_edges[from] else return
  edit parent = @edges[parent_id]
  parent.second_low = min(parent.second_low, second_low)
  if low != parent.low {
    parent.second_low = min(parent.second_low, max(low, parent.low))
  }

  parent.low = min(parent.low, low)
}

// A part hangs from a node, other than the root, if nothing in it leads above that node.
fn Tree.find_hosts(edit self) {
  @hosts[@root] = @root
  for id, edge in @edges {
    hangs = @hosts[edge.from] != edge.from or (edge.from != @root and not edge.leads_above())
    if not edge.is_back {
      @hosts[edge.to] = if hangs { @hosts[edge.from] } else { edge.to }
    }

    if not hangs { @leaving[edge.from].push(id) }
  }
}

pub type Move = enter(EdgeId) | leave(EdgeId)

// Enters each edge, tours what's below it, and leaves it. A node's edges go in order of rank.
pub fn Tree.tour(self, rank: fn(EdgeId) -> Int) -> List<Move> {
  var moves = List<Move>(), waiting = @leaving[@root].map(id => Move.enter(id))
  while waiting.pop() is some(move) {
    moves.push(move)
    :enter(id) = move else continue
    waiting.push(:leave(id))
    if @edges[id].is_back { continue }
    for next in reverse @leaving[@edges[id].to].sorted_by(each => rank(each)) {
      waiting.push(:enter(next))
    }
  }

  moves
}
