// Puts each back edge of a depth-first tree on its left or its right, so that no two cross. This is
// the test of de Fraysseix and Rosenstiehl, as Brandes gives it in "The Left-Right Planarity Test".
import ./tree { EdgeId, Node, Tree }

// Back edges that have to go on the same side. They're chained by `leaders`, from the one that
// returns to the deepest node to the one that returns nearest the root.
data Chain { inner: EdgeId, outer: EdgeId }

// Two chains that have to go on opposite sides.
data Conflict { left: Chain? = none, right: Chain? = none }

fn Conflict.swapped(self) -> Conflict { Conflict { left: @right, right: @left } }

type Sides {
  tree: read Tree,
  conflicts: List<Conflict> = [],  // The back edges that return above the tour's place.

  // An edge goes on its leader's side, or on the right if it has none, unless it's flipped.
  leaders: List<EdgeId?>,
  is_flipped: List<Bool>,
  outermost: List<EdgeId?>,  // For each edge, the back edge that gives it its `low`.
}

// Says for each edge whether it goes on the left. Returns none if some have to cross.
pub fn choose(tree: Tree) -> List<Bool>? {
  no_edges = List<EdgeId?>.filled(tree.edges.size, none)
  is_flipped = List.filled(tree.edges.size, false)
  var sides = Sides { tree, leaders: no_edges, is_flipped, outermost: no_edges }
  var earlier_conflicts = List<Size>.filled(tree.edges.size, 0)
  for move in tree.tour(id => tree.edges[id].nesting()) {
    match move {
      :enter(id) => earlier_conflicts[id] = sides.conflicts.size
      :leave(id) => if not sides.leave(id, earlier_conflicts[id]) { return none }
    }
  }

  sides.follow_leaders()
}

// Returns false if the back edges that this one leads to can't be fitted in.
fn Sides.leave(edit self, id: EdgeId, earlier_conflicts: Size) -> Bool {
  edge = @tree.edges[id]
  parent = @tree.parent_edges[edge.from] else {
    @close_edges_to(edge.from)
    return true
  }

  if edge.is_back {
    @outermost[id] = id
    @conflicts.push(Conflict { right: Chain { inner: id, outer: id } })
  } else {
    @close_edges_to(edge.from)
    Conflict { left, right } = @conflicts.last() else panic("an edge that doesn't hang leads above")
    inner_edges = [right, left].filter_map(chain => chain?.inner)
    @leaders[id] = inner_edges.max_by(inner => @tree.edges[inner].low)
  }

  if @outermost[parent] is not none { return @merge_conflicts(id, parent, earlier_conflicts) }
  @outermost[parent] = @outermost[id]
  true
}

// All that this edge leads to goes on one side, and what's in its way goes on the other.
fn Sides.merge_conflicts(edit self, id: EdgeId, parent: EdgeId, earlier_conflicts: Size) -> Bool {
  var merged = Conflict {}
  for own in reverse @conflicts.split_off(earlier_conflicts) {
    if own.left is not none and own.right is not none { return false }
    chain = own.left else own.right else panic("a conflict isn't empty")
    if @tree.edges[chain.outer].low > @tree.edges[parent].low {
      merged.right = @join(merged.right, chain)
    } else {
      @leaders[chain.outer] = @outermost[parent]
    }
  }

  while @conflicts.last() is some(last) and (@blocks(last.left, id) or @blocks(last.right, id)) {
    other = if @blocks(last.right, id) { last.swapped() } else { last }
    if @blocks(other.right, id) { return false }
    @conflicts.pop()
    merged.left = @join(merged.left, other.left)
    merged.right = @join(merged.right, other.right)
  }

  if merged != (Conflict {}) { @conflicts.push(merged) }
  true
}

fn Sides.blocks(self, chain: Chain?, id: EdgeId) -> Bool {
  chain is some(Chain { inner, .. }) and @tree.edges[inner].low > @tree.edges[id].low
}

fn Sides.join(edit self, inside: Chain?, outside: Chain?) -> Chain? {
  first = inside else return outside
  second = outside else return inside
  @leaders[first.outer] = second.inner
  Chain { inner: first.inner, outer: second.outer }
}

// Takes the back edges that end at this node out of the conflicts.
fn Sides.close_edges_to(edit self, node: Node) {
  while @conflicts.pop() is some(conflict) {
    (left, right) = (@trimmed(conflict.left, node), @trimmed(conflict.right, node))

    // A chain that's finished goes opposite the other one. If both are, they keep their sides.
    if left is none { @set_opposite(conflict.left, right) }
    if left is none and right is none { continue }
    if right is none { @set_opposite(conflict.right, left) }
    @conflicts.push(Conflict { left, right })
    return
  }
}

fn Sides.trimmed(self, chain: Chain?, node: Node) -> Chain? {
  var rest = try chain
  while @tree.edges[rest.inner].to == node { rest.inner = try @leaders[rest.inner] }
  rest
}

fn Sides.set_opposite(edit self, chain: Chain?, other: Chain?) {
  outer = chain?.outer else return
  @leaders[outer] = other?.outer
  @is_flipped[outer] = true
}

fn Sides.follow_leaders(take self) -> List<Bool> {
  var followers = List<EdgeId>()
  for id in 0..@leaders.size {
    var settled: EdgeId = id
    while @leaders[settled].take() is some(leader) { followers.push(replace(edit settled, leader)) }
    while followers.pop() is some(follower) {
      @is_flipped[follower] = @is_flipped[follower] != @is_flipped[settled]
      settled = follower
    }
  }

  @is_flipped
}
