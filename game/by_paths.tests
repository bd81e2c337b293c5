// A slow model of whether a graph fits inside a ring, by the method of Demoucron, Malgrange and
// Pertuiset. It starts with the ring, and draws one path at a time, each of which splits a face.

// A connected part of the graph that's still to be drawn. Its contacts are the drawn nodes that it
// touches, and its path leads through it from one of them to another.
data Piece { contacts: List<Size>, path: List<Size> }

type Drawing {
  faces: List<List<Size>>,     // Each face's nodes, in order around it.
  faces_at: List<List<Size>>,  // Each node's faces. A node that isn't drawn has none.
  pieces: List<Piece> = [],
}

pub fn can_draw(neighbors_of: [List<Size>], ring: [Size]) -> Bool {
  draw(neighbors_of, ring) is not none
}

fn draw(neighbors_of: [List<Size>], ring: [Size]) -> Drawing? {
  var drawing = Drawing { faces: [], faces_at: List.filled(neighbors_of.size, List<Size>()) }
  drawing.add_face(copy ring)
  drawing.add_pieces_beside(neighbors_of, ring)
  while not drawing.pieces.is_empty() {
    // A piece with no choice goes first. When they all have one, any choice is as good as another.
    forced = drawing.pieces.find_last_where(each => drawing.faces_that_fit(each).size <= 1)
    piece = drawing.pieces.swap_remove(forced else 0)
    face = try drawing.faces_that_fit(piece).first()
    drawing.split_face(face, piece.path)
    drawing.add_pieces_beside(neighbors_of, piece.path[1..piece.path.size - 1])
    drawing.add_edges_beside(neighbors_of, piece.path)
  }

  drawing
}

fn Drawing.is_drawn(self, node: Size) -> Bool { not @faces_at[node].is_empty() }

fn Drawing.faces_that_fit(self, piece: Piece) -> List<Size> {
  @faces_at[piece.contacts[0]].filter(face => piece.contacts.all(node => @faces_at[node].has(face)))
}

fn Drawing.add_face(edit self, take nodes: List<Size>) {
  for node in nodes { @faces_at[node].push(@faces.size) }
  @faces.push(nodes)
}

fn Drawing.split_face(edit self, face: Size, path: [Size]) {
  nodes = replace(edit @faces[face], [])
  for node in nodes { @faces_at[node].retain(other => other != face) }

  start = nodes.find(path[0]) else panic("a path starts on its face")
  around = nodes[start..] + nodes[..start + 1]
  end = around.find(path[path.size - 1]) else panic("a path ends on its face")
  middle = path[1..path.size - 1]
  @add_face(around[..end + 1] + middle.reversed())
  @add_face(around[end..] + middle)
}

// Adds a piece for each connected set of undrawn nodes that touches one of the newly drawn ones.
fn Drawing.add_pieces_beside(edit self, neighbors_of: [List<Size>], new_nodes: [Size]) {
  var came_from = Map<Size, Size>()
  for start in new_nodes {
    for seed in neighbors_of[start] {
      if @is_drawn(seed) or came_from.has(seed) { continue }
      if @explore(neighbors_of, start, seed, edit came_from) is some(piece) { @pieces.push(piece) }
    }
  }
}

// Returns the piece that seed is in, unless it only touches start. Its path leads to the farthest
// contact, which tends to cut the piece in half.
fn Drawing.explore(
  self,
  neighbors_of: [List<Size>],
  start: Size,
  seed: Size,
  edit came_from: Map<Size, Size>,
) -> Piece? {
  var contacts = Set.of([start]), path = List<Size>(), waiting = Deque<Size>()
  came_from[seed] = start
  waiting.push_back(seed)
  while waiting.pop_front() is some(node) {
    for next in neighbors_of[node] {
      if @is_drawn(next) {
        if contacts.add(next) { path = [next, node] }
      } else if not came_from.has(next) {
        came_from[next] = node
        waiting.push_back(next)
      }
    }
  }

  if path.is_empty() { return none }
  while came_from.get(path[path.size - 1]) is some(earlier) { path.push(earlier) }
  Piece { contacts: contacts.keys(), path }
}

// Adds a piece for each undrawn edge between the middle of a new path and a drawn node.
fn Drawing.add_edges_beside(edit self, neighbors_of: [List<Size>], path: [Size]) {
  for at in 1..path.size - 1 {
    for other in neighbors_of[path[at]] {
      if not @is_drawn(other) or other == path[at - 1] or other == path[at + 1] { continue }
      @pieces.push(Piece { contacts: [path[at], other], path: [path[at], other] })
    }
  }
}
