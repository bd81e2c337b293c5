// Why no step of a peeling can take away the last crossing. Each lemma turns a crossing from before
// the step into one for after it.
part of peeling

spec fn is_tally(visits: [Int], rim: [Size]) -> Bool {
  every node in 0..visits.size { visits[node] == rim.count(each => each == node) }
}

pub proof fn found_crossing(one: Chord, other: Chord, edges: [List<Size>], rim: [Size]) {
  require is_crossing(one, other, edges, rim)
  claim has_crossing(edges, rim)
}

proof fn crossing_needs_four(edges: [List<Size>], rim: [Size]) {
  claim if has_crossing(edges, rim) { rim.size > 3 }
}

proof fn same_edges_keep_crossing(before: [List<Size>], after: [List<Size>], rim: [Size]) {
  require before.size == after.size
  require every a in 0..before.size {
    every b in before[a] { after[a].has(b) }
  }

  claim if has_crossing(before, rim) { has_crossing(after, rim) }
}

spec fn moved(chord: Chord, place_of: fn(Int) -> Int) -> Chord {
  Chord { nodes: chord.nodes, start: place_of(chord.start), end: place_of(chord.end) }
}

proof fn adding_keeps_crossing(edges: [List<Size>], rim: [Size], node: Size) {
  claim if has_crossing(edges, rim) { has_crossing(edges, [node] + rim) }

  prove every one: Chord {
    every other: Chord {
      if is_crossing(one, other, edges, rim) { has_crossing(edges, [node] + rim) }
    }
  } by {
    found_crossing(moved(one, at => at + 1), moved(other, at => at + 1), edges, [node] + rim)
  }
}

proof fn turning_keeps_crossing(edges: [List<Size>], rim: [Size]) {
  require rim.size >= 2
  claim if has_crossing(edges, rim) { has_crossing(edges, rim[1..] + [rim[0]]) }

  prove every one: Chord {
    every other: Chord {
      if is_crossing(one, other, edges, rim) { has_crossing(edges, rim[1..] + [rim[0]]) }
    }
  } by {
    found_crossing(
      moved(one, at => if at == 0 { rim.size - 1 } else { at - 1 }),
      moved(other, at => if at == 0 { rim.size - 1 } else { at - 1 }),
      edges,
      rim[1..] + [rim[0]],
    )
  }
}

proof fn dropping_keeps_crossing(edges: [List<Size>], rim: [Size]) {
  require rim.size >= 2
  require rim[rim.size - 1] == rim[0] or is_lone(edges, rim, rim.size - 1)
  claim if has_crossing(edges, rim) { has_crossing(edges, rim[..rim.size - 1]) }

  prove every one: Chord {
    every other: Chord {
      if is_crossing(one, other, edges, rim) { has_crossing(edges, rim[..rim.size - 1]) }
    }
  } by {
    lone_node_goes_nowhere(one, edges, rim, rim.size - 1)
    lone_node_goes_nowhere(other, edges, rim, rim.size - 1)
    found_crossing(
      moved(one, at => if at == rim.size - 1 { 0 } else { at }),
      moved(other, at => if at == rim.size - 1 { 0 } else { at }),
      edges,
      rim[..rim.size - 1],
    )
  }
}

// The node at this place has no edges, and no other place.
spec fn is_lone(edges: [List<Size>], rim: [Size], place: Int) -> Bool {
  0 <= place < rim.size
    and rim[place] < edges.size
    and edges[rim[place]].size == 0
    and every at, node in rim { at == place or node != rim[place] }
}

proof fn lone_node_goes_nowhere(chord: Chord, edges: [List<Size>], rim: [Size], place: Int) {
  require is_chord(chord, edges, rim)
  claim if is_lone(edges, rim, place) { (chord.start == place) == (chord.end == place) }

  prove if is_lone(edges, rim, place) {
    every i in 0..chord.nodes.size {
      (chord.nodes[i] == rim[place]) == (chord.nodes[0] == rim[place])
    }
  }
}

spec fn is_at_gap(rim: [Size], node: Size) -> Bool {
  rim.size >= 1 and (node == rim[0] or node == rim[rim.size - 1])
}

// Every edge is still there, but for one between the rim's last node and its first.
spec fn is_erased(before: [List<Size>], after: [List<Size>], rim: [Size]) -> Bool {
  every a: Size {
    every b: Size {
      if is_move(before, a, b) and not (is_at_gap(rim, a) and is_at_gap(rim, b)) {
        is_move(after, a, b)
      }
    }
  }
}

proof fn erasing_keeps_crossing(before: [List<Size>], after: [List<Size>], rim: [Size]) {
  require rim.size >= 2, is_erased(before, after, rim)
  claim if has_crossing(before, rim) { has_crossing(after, rim) }

  prove every one: Chord {
    every other: Chord {
      if is_crossing(one, other, before, rim) { has_crossing(after, rim) }
    }
  } by {
    // A chord can only use the edge if the other has neither of its ends.
    if not other.nodes.has(rim[0]) and not other.nodes.has(rim[rim.size - 1]) {
      cut_at_gap(one, other, before, after, rim)
    } else if not one.nodes.has(rim[0]) and not one.nodes.has(rim[rim.size - 1]) {
      cut_at_gap(other, one, before, after, rim)
    }
  }
}

// The erased edge is on one side of the other chord. So the part of this chord that leads to it
// from the far side is a crossing too.
proof fn cut_at_gap(
  one: Chord,
  other: Chord,
  before: [List<Size>],
  after: [List<Size>],
  rim: [Size],
) {
  require rim.size >= 2, is_erased(before, after, rim), is_crossing(one, other, before, rim)
  require not other.nodes.has(rim[0]), not other.nodes.has(rim[rim.size - 1])
  claim has_crossing(after, rim)

  inward = if is_inside(other, one.start) {
    one
  } else {
    Chord { nodes: one.nodes.reversed(), start: one.end, end: one.start }
  }

  prove is_crossing(inward, other, before, rim) and is_inside(other, inward.start)
  if inward.nodes.find_where(node => is_at_gap(rim, node)) is some(at) {
    end = if inward.nodes[at] == rim[0] { 0 } else { rim.size - 1 }
    found_crossing(
      Chord { nodes: inward.nodes[..at + 1], start: inward.start, end },
      other,
      after,
      rim,
    )
  }
}

// Of the nodes that have been looked at, only hosts have edges to another host's part, and those
// edges are kept.
spec fn keeps_edges_between_hosts(all: [List<Size>], kept: [List<Size>], hosts: [Size]) -> Bool {
  kept.size <= all.size == hosts.size and every a in 0..kept.size {
    every b in all[a] {
      b < hosts.size
        and (hosts[a] == hosts[b] or (hosts[a] == a and hosts[b] == b and kept[a].has(b)))
    }
  }
}

spec fn host_of(hosts: [Size], node: Size) -> Size { hosts.get(node) else node }

spec fn hosted(chord: Chord, hosts: [Size]) -> Chord {
  Chord { ..chord, nodes: chord.nodes.map(node => host_of(hosts, node)) }
}

proof fn hosts_keep_crossing(all: [List<Size>], kept: [List<Size>], hosts: [Size], rim: [Size]) {
  require kept.size == all.size, keeps_edges_between_hosts(all, kept, hosts)
  require every node in rim { host_of(hosts, node) == node }
  claim if has_crossing(all, rim) { has_crossing(kept, rim) }

  prove every one: Chord {
    every other: Chord {
      if is_crossing(one, other, all, rim) { has_crossing(kept, rim) }
    }
  } by {
    hosts_make_chord(one, all, kept, hosts, rim)
    hosts_make_chord(other, all, kept, hosts, rim)
    found_crossing(hosted(one, hosts), hosted(other, hosts), kept, rim)
  }
}

proof fn hosts_make_chord(
  chord: Chord,
  all: [List<Size>],
  kept: [List<Size>],
  hosts: [Size],
  rim: [Size],
) {
  require kept.size == all.size, keeps_edges_between_hosts(all, kept, hosts)
  require is_chord(chord, all, rim), every node in rim { host_of(hosts, node) == node }
  claim is_chord(hosted(chord, hosts), kept, rim)
  claim every node in hosted(chord, hosts).nodes { chord.nodes.has(node) }
}
