// The first four nodes are the ring. Hosts that aren't given are the nodes themselves.
fn passes(edges: [(Size, Size)], steps: [Step], hosts: [Size] = [0, 1, 2, 3, 4, 5]) -> Bool {
  var neighbors_of = List.filled(hosts.size, List<Size>())
  for (a, b) in edges {
    neighbors_of[a].push(b)
    neighbors_of[b].push(a)
  }

  check(Peeling { hosts, steps }, neighbors_of, [0, 1, 2, 3])
}

test "a node leaves the rim once its edges have been erased" {
  expect passes([(3, 4)], [:add(4), :erase, :drop, :turn, :drop])
  expect not passes([(3, 4)], [:add(4), :drop, :turn, :drop])
  expect not passes([(3, 4)], [:add(4), :erase, :drop])  // Four nodes are left.
}

test "a node that's on the rim twice only leaves beside its twin" {
  expect passes([], [:add(3), :drop, :drop])
  expect not passes([], [:turn, :add(3), :turn, :turn, :turn, :turn, :drop, :drop])
}

test "a part may be left out if it hangs from one node, but not from two" {
  expect passes([(3, 4), (4, 5), (5, 3)], [:drop], [0, 1, 2, 3, 3, 3])
  expect not passes([(3, 4), (4, 5), (5, 1)], [:drop], [0, 1, 2, 3, 3, 3])
  expect not passes([(3, 1)], [:drop], [0, 3, 2, 3, 4, 5])
}
