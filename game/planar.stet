// Decides whether a graph can be drawn inside a ring of its own nodes with no edges crossing, by
// the method of Demoucron, Malgrange and Pertuiset. It starts with the ring, and draws one path at
// a time, each of which splits a face in two. A finished drawing has to pass the check in
// peeling.stet.
import ./peeling { Peeling, Step, has_crossing }

// A connected part of the graph that's still to be drawn. Its contacts are the drawn nodes that it
// touches, and its path leads through it from one of them to another.
data Piece { contacts: List<Size>, path: List<Size> }

type Drawing {
  faces: List<List<Size>>,     // Each face's nodes, in order around it.
  faces_at: List<List<Size>>,  // Each node's faces. A node that isn't drawn has none.
  pieces: List<Piece> = [],
}

// The graph must have no edge between two nodes of the ring. A part that hangs from one node isn't
// drawn, since no path between nodes of the ring goes through it.
pub fn fits_inside_ring(neighbors_of: [List<Size>], ring: [Size]) -> Bool {
  claim if result { not has_crossing(neighbors_of, ring) }

  drawing = draw(neighbors_of, ring) else return false
  peeled = Peeling { hosts: drawing.hosts(neighbors_of), steps: drawing.peel(ring) }
  if not peeling.check(peeled, neighbors_of, ring) { panic("the drawing of the map is false") }
  true
}

fn draw(neighbors_of: [List<Size>], ring: [Size]) -> Drawing? {
  var drawing = Drawing { faces: [], faces_at: List.filled(neighbors_of.size, List<Size>()) }
  drawing.add_face(copy ring)
  drawing.add_pieces_beside(neighbors_of, ring)
  while not drawing.pieces.is_empty() {
    // A piece with no choice goes first. When they all have one, any choice is as good as another.
    forced = drawing.pieces.find_last_where(each => drawing.faces_that_fit(each).size <= 1)
    piece = drawing.pieces.swap_remove(forced else 0)
    face = try drawing.faces_that_fit(piece).first()
    drawing.split_face(face, piece.path)
    drawing.add_pieces_beside(neighbors_of, piece.path[1..piece.path.size - 1])
    drawing.add_edges_beside(neighbors_of, piece.path)
  }

  drawing
}

fn Drawing.is_drawn(self, node: Size) -> Bool { not @faces_at[node].is_empty() }

fn Drawing.faces_that_fit(self, piece: Piece) -> List<Size> {
  @faces_at[piece.contacts[0]].filter(face => piece.contacts.all(node => @faces_at[node].has(face)))
}

fn Drawing.add_face(edit self, take nodes: List<Size>) {
  for node in nodes { @faces_at[node].push(@faces.size) }
  @faces.push(nodes)
}

fn Drawing.split_face(edit self, face: Size, path: [Size]) {
  nodes = replace(edit @faces[face], [])
  for node in nodes { @faces_at[node].retain(other => other != face) }

  start = nodes.find(path[0]) else panic("a path starts on its face")
  around = nodes[start..] + nodes[..start + 1]
  end = around.find(path[path.size - 1]) else panic("a path ends on its face")
  middle = path[1..path.size - 1]
  @add_face(around[..end + 1] + middle.reversed())
  @add_face(around[end..] + middle)
}

// Adds a piece for each connected set of undrawn nodes that touches one of the newly drawn ones.
fn Drawing.add_pieces_beside(edit self, neighbors_of: [List<Size>], new_nodes: [Size]) {
  var came_from = Map<Size, Size>()
  for start in new_nodes {
    for seed in neighbors_of[start] {
      if @is_drawn(seed) or came_from.has(seed) { continue }
      if @explore(neighbors_of, start, seed, edit came_from) is some(piece) { @pieces.push(piece) }
    }
  }
}

// Returns the piece that seed is in, unless it only touches start. Its path leads to the farthest
// contact, which tends to cut the piece in half.
fn Drawing.explore(
  self,
  neighbors_of: [List<Size>],
  start: Size,
  seed: Size,
  edit came_from: Map<Size, Size>,
) -> Piece? {
  var contacts = Set.of([start]), path = List<Size>(), waiting = Deque<Size>()
  came_from[seed] = start
  waiting.push_back(seed)
  while waiting.pop_front() is some(node) {
    for next in neighbors_of[node] {
      if @is_drawn(next) {
        if contacts.add(next) { path = [next, node] }
      } else if not came_from.has(next) {
        came_from[next] = node
        waiting.push_back(next)
      }
    }
  }

  if path.is_empty() { return none }
  while came_from.get(path[path.size - 1]) is some(earlier) { path.push(earlier) }
  Piece { contacts: contacts.keys(), path }
}

// Adds a piece for each undrawn edge between the middle of a new path and a drawn node.
fn Drawing.add_edges_beside(edit self, neighbors_of: [List<Size>], path: [Size]) {
  for at in 1..path.size - 1 {
    for other in neighbors_of[path[at]] {
      if not @is_drawn(other) or other == path[at - 1] or other == path[at + 1] { continue }
      @pieces.push(Piece { contacts: [path[at], other], path: [path[at], other] })
    }
  }
}

// For each node, the drawn one that it is or hangs from. Any will do for a part that touches none.
fn Drawing.hosts(self, neighbors_of: [List<Size>]) -> List<Size> {
  var hosts =
    List<Size?>.filled_by(neighbors_of.size, node => if @is_drawn(node) { node } else { none })
  var waiting = hosts.filter_map(host => host)
  while waiting.pop() is some(node) {
    for next in neighbors_of[node] {
      if hosts[next] is not none { continue }
      hosts[next] = hosts[node]
      waiting.push(next)
    }
  }

  hosts.map(host => host else 0)
}

// Walks around the rim, and pushes it inward over each face that it meets. Where it has come to
// run out to a node and straight back, that node is done with.
fn Drawing.peel(self, ring: [Size]) -> List<Step> {
  var onward = @onward_nodes(), rim = Deque.of(copy ring), steps = List<Step>(), idle_turns = 0
  while rim.size > 3 and idle_turns <= rim.size {
    (first, last) = (rim[0], rim[rim.size - 1])
    steps.push(:erase)
    if onward.has((last, first)) {
      var edge = (last, first)
      while onward.swap_remove(edge) is some(next) {
        edge = (edge.1, next)
        if next == first or next == last { continue }
        steps.push(:add(next))
        rim.push_front(next)
      }

      idle_turns = 0
    } else if rim[rim.size - 2] == first {
      for _ in 0..2 {
        steps.push(:drop)
        rim.pop_back()
      }

      idle_turns = 0
    } else {
      steps.push(:turn)
      rim.pop_front()
      rim.push_back(first)
      idle_turns += 1
    }
  }

  steps
}

// For each edge around a face, the node that comes next.
fn Drawing.onward_nodes(self) -> Map<(Size, Size), Size> {
  var onward = Map<(Size, Size), Size>()
  for nodes in @faces {
    for at, node in nodes {
      onward[(node, nodes[(at + 1) % nodes.size])] = nodes[(at + 2) % nodes.size]
    }
  }

  onward
}
