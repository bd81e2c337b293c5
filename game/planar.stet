// Decides whether a graph can be drawn inside a ring of its own nodes with no edges crossing. A
// finished drawing has to pass the check in peeling.stet.
import ./peeling { Peeling, Step, has_crossing }
import ./sides
import ./tree { Node, Tree }

// For each node, its neighbors in order around it, so that a face lies between each and the next.
// They end where they start, except on the ring, where they leave out the face that's outside.
data Drawing { around: List<List<Node>> }

// The graph must have no edge between two nodes of the ring. A part that hangs from one node isn't
// drawn, since no path between nodes of the ring goes through it.
pub fn fits_inside_ring(neighbors_of: [List<Node>], ring: [Node]) -> Bool {
  claim if result { not has_crossing(neighbors_of, ring) }

  tree = Tree.new(with_wheel(neighbors_of, ring), root: neighbors_of.size)
  is_left = sides.choose(tree) else return false
  drawing = without_hub(order_neighbors(tree, is_left), ring)
  peeled = Peeling { hosts: tree.hosts[..neighbors_of.size], steps: drawing.peel(ring) }
  if not peeling.check(peeled, neighbors_of, ring) { panic("the drawing of the map is false") }
  true
}

// Closes the ring, and adds a last node, the hub, whose spokes to the ring take up its outside.
fn with_wheel(neighbors_of: [List<Node>], ring: [Node]) -> List<List<Node>> {
  var graph = copy neighbors_of
  for at, node in ring {
    (before, after) = beside(ring, at)
    graph[node].extend([before, after, neighbors_of.size])
  }

  graph.push(copy ring)
  graph
}

fn beside(ring: [Node], at: Size) -> (Node, Node) {
  (ring[(at + ring.size - 1) % ring.size], ring[(at + 1) % ring.size])
}

// Lists each node's neighbors in order around it. The back edges from below one of its children
// arrive on either side of that child.
fn order_neighbors(tree: Tree, is_left: [Bool]) -> List<List<Node>> {
  var around = List.filled(tree.hosts.size, List<Node>()), left = copy around, right = copy around
  for move in tree.tour(id => tree.edges[id].nesting() * (if is_left[id] { -1 } else { 1 })) {
    :leave(id) = move else continue
    edge = tree.edges[id]
    if edge.is_back {
      around[edge.from].push(edge.to)
      if is_left[id] { left[edge.to].push(edge.from) } else { right[edge.to].push(edge.from) }
    } else {
      around[edge.to].push(edge.from)
      while left[edge.from].pop() is some(node) { around[edge.from].push(node) }
      around[edge.from].push(edge.to)
      while right[edge.from].pop() is some(node) { around[edge.from].push(node) }
    }
  }

  around
}

// Redraws the ring's edges along the hub's spokes, which puts everything else inside the ring.
fn without_hub(take around: List<List<Node>>, ring: [Node]) -> Drawing {
  spokes = around.pop() else panic("the hub is the last node")
  if following(spokes, ring[0])[0] != ring[1] {
    for edit neighbors in around { neighbors.reverse() }  // It was drawn as its mirror image.
  }

  hub = around.size
  for node, edit neighbors in around {
    if ring.find(node) is some(at) {
      (before, after) = beside(ring, at)
      neighbors = [before] + following(neighbors, hub).filter(next => not ring.has(next)) + [after]
    } else if neighbors.first() is some(first) {
      neighbors.push(first)
    }
  }

  Drawing { around }
}

// The rest of a loop of nodes, starting after one of them.
fn following(nodes: [Node], node: Node) -> List<Node> {
  at = nodes.find(node) else panic("the hub touches all of the ring")
  nodes[at + 1..] + nodes[..at]
}

// Walks around the rim, and pushes it inward over each face that it meets. Where it has come to
// run out to a node and straight back, that node is done with.
fn Drawing.peel(self, ring: [Node]) -> List<Step> {
  var onward = @onward_nodes(), rim = Deque.of(copy ring), steps = List<Step>(), idle_turns = 0
  while rim.size > 3 and idle_turns <= rim.size {
    (first, last) = (rim[0], rim[rim.size - 1])
    steps.push(:erase)
    if onward.has((last, first)) {
      var edge = (last, first)
      while onward.swap_remove(edge) is some(next) {
        edge = (edge.1, next)
        if next == first or next == last { continue }
        steps.push(:add(next))
        rim.push_front(next)
      }

      idle_turns = 0
    } else if rim[rim.size - 2] == first {
      for _ in 0..2 {
        steps.push(:drop)
        rim.pop_back()
      }

      idle_turns = 0
    } else {
      steps.push(:turn)
      rim.pop_front()
      rim.push_back(first)
      idle_turns += 1
    }
  }

  steps
}

// For each edge around a face, the node that comes next.
fn Drawing.onward_nodes(self) -> Map<(Node, Node), Node> {
  var onward = Map<(Node, Node), Node>()
  for node, neighbors in @around {
    for at in 1..neighbors.size { onward[(neighbors[at - 1], node)] = neighbors[at] }
  }

  onward
}
