// The check between a drawing, which isn't trusted, and a map that's called flat.
//
// It peels the graph away from its rim, which is a loop of nodes that starts as the ring. Two paths
// *cross* if they share no node, and their ends alternate around the rim. No step can take away the
// last crossing, and a rim of three nodes has no room for one, so there can't have been any.

part proofs/peeling

// The rim is kept as a row, and its last node is next to its first.
pub type Step =
  | add(Size)  // Puts a node in front. It may be on the rim already.
  | turn       // Moves the first node to the back.
  | erase      // Removes any edge between the last node and the first.
  | drop       // Removes the last node, if it's the same as the first, or nothing else needs it.

// Each node is its own host, unless it's in a part that hangs from just one other, its host.
pub data Peeling { hosts: List<Size>, steps: List<Step> }

// A path along edges that go both ways, and the places of its two ends on the rim.
pub spec data Chord { nodes: List<Size>, start: Int, end: Int }

pub spec fn is_chord(chord: Chord, edges: [List<Size>], rim: [Size]) -> Bool {
  0 <= chord.start < rim.size
    and 0 <= chord.end < rim.size
    and chord.nodes.size >= 1
    and chord.nodes[0] == rim[chord.start]
    and chord.nodes[chord.nodes.size - 1] == rim[chord.end]
    and every i in 1..chord.nodes.size { is_move(edges, chord.nodes[i - 1], chord.nodes[i]) }
}

spec fn is_move(edges: [List<Size>], a: Size, b: Size) -> Bool {
  a == b or (a < edges.size and b < edges.size and edges[a].has(b) and edges[b].has(a))
}

pub spec fn is_crossing(one: Chord, other: Chord, edges: [List<Size>], rim: [Size]) -> Bool {
  is_chord(one, edges, rim)
    and is_chord(other, edges, rim)
    and (every node in one.nodes { not other.nodes.has(node) })
    and is_inside(other, one.start) != is_inside(other, one.end)
}

spec fn is_inside(chord: Chord, place: Int) -> Bool { (chord.start < place) != (chord.end < place) }

pub spec fn has_crossing(edges: [List<Size>], rim: [Size]) -> Bool {
  opaque

  any one: Chord {
    any other: Chord { is_crossing(one, other, edges, rim) }
  }
}

// Says whether the peeling keeps to the rules, and leaves at most three nodes on the rim.
pub fn check(peeling: Peeling, neighbors_of: [List<Size>], ring: [Size]) -> Bool {
  claim if result { not has_crossing(neighbors_of, ring) }

  kept = without_hanging_parts(neighbors_of, ring, peeling.hosts) else return false
  var edges = kept.map(neighbors => Set.of(neighbors))
  proof same_edges_keep_crossing(kept, listed(edges), ring)
  var rim = Deque.of(copy ring), visits = List.filled(edges.size, 0)
  for at, node in ring {
    invariant is_tally(visits, ring[..at])

    visits[node] += 1
  }

  for step in peeling.steps {
    invariant if has_crossing(neighbors_of, ring) { has_crossing(listed(edges), rim.items()) }

    if not take_step(step, edit edges, edit rim, edit visits) { return false }
  }

  proof crossing_needs_four(listed(edges), rim.items())
  rim.size <= 3
}

// The edges are kept in sets, so that erasing one is quick however many its ends have.
spec fn listed(edges: [Set<Size>]) -> [List<Size>] { edges.map(neighbors => neighbors.keys()) }

// `visits` says how many times each node is on the rim.
fn take_step(
  step: Step,
  edit edges: List<Set<Size>>,
  edit rim: Deque<Size>,
  edit visits: List<Int>,
) -> Bool {
  proved require is_tally(visits, rim.items())
  claim is_tally(visits, rim.items())
  claim if has_crossing(listed(old edges), (old rim).items()) {
    has_crossing(listed(edges), rim.items())
  }

  if rim.size < 2 { return false }
  (first, last) = (rim[0], rim[rim.size - 1])
  match step {
    :add(node) => {
      proof adding_keeps_crossing(listed(edges), rim.items(), node)
      rim.push_front(node)
      visits[node] += 1
    }
    :turn => {
      proof turning_keeps_crossing(listed(edges), rim.items())
      rim.pop_front()
      rim.push_back(first)
    }
    :erase => {
      edges[first].swap_remove(last)
      edges[last].swap_remove(first)
      proof erasing_keeps_crossing(listed(old edges), listed(edges), rim.items())
    }
    :drop => {
      if last != first and (visits[last] > 1 or not edges[last].is_empty()) { return false }
      proof dropping_keeps_crossing(listed(edges), rim.items())
      rim.pop_back()
      visits[last] -= 1
    }
  }

  true
}

// A path that enters a hanging part has to come back to its host, so it could have waited there.
fn without_hanging_parts(
  neighbors_of: [List<Size>],
  ring: [Size],
  hosts: [Size],
) -> List<List<Size>>? {
  claim if result is some(edges) and has_crossing(neighbors_of, ring) { has_crossing(edges, ring) }

  if hosts.size != neighbors_of.size or ring.any(node => hosts.get(node) != node) { return none }
  var edges = List<List<Size>>()
  for node, neighbors in neighbors_of {
    between_hosts = neighbors.filter(next => hosts[next] != hosts[node])
    if between_hosts.any(next => hosts[next] != next or hosts[node] != node) { return none }
    edges.push(between_hosts)
  }

  proof hosts_keep_crossing(neighbors_of, edges, hosts, ring)
  edges
}
