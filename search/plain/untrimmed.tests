// The search with no trimming, written plainly. It applies the two rules to everything until
// nothing new comes of it.
import ../graph { Graph, Node }

// Node n is bit n of a carrier.
pub data PlainLink { start: Int, end: Int, carrier: Int, is_firm: Bool }

pub PlainLink is Ordered

fn outdoes(a: PlainLink, b: PlainLink) -> Bool {
  a.start == b.start
    and a.end == b.end
    and a.carrier & ~b.carrier == 0
    and (a.is_firm or not b.is_firm)
}

fn plain_series(links: [PlainLink], graph: Graph, joins_at_shores: Bool) -> List<PlainLink> {
  (first, second) = graph.position.board.shores(graph.player)
  shores = [first, second].filter_map(shore => graph.node_at(shore))
  var made = List<PlainLink>()
  firm = links.filter(link => link.is_firm)
  for a in firm {
    if shores.has(Node(a.end)) and not joins_at_shores { continue }
    for b in firm {
      if a.end != b.start or a.start == b.end or a.carrier & b.carrier != 0 { continue }
      if a.carrier & (1 << b.end) != 0 or b.carrier & (1 << a.start) != 0 { continue }
      is_firm = a.end < graph.group_count
      key = if is_firm { 0 } else { 1 << a.end }
      made.push(PlainLink {
        start: a.start,
        end: b.end,
        carrier: a.carrier | b.carrier | key,
        is_firm,
      })
    }
  }

  made
}

fn plain_parallel(links: [PlainLink]) -> List<PlainLink> {
  var made = List<PlainLink>()
  for (start, end), threats in links
      .filter(link => not link.is_firm)
      .group_by(link => (link.start, link.end)) {
    var unions_and_intersections = Set.of([(0, -1)])
    for threat in threats {
      for (all, common) in unions_and_intersections.keys() {
        unions_and_intersections.add((all | threat.carrier, common & threat.carrier))
      }
    }

    for (carrier, common) in unions_and_intersections {
      if common == 0 { made.push(PlainLink { start, end, carrier, is_firm: true }) }
    }
  }

  made
}

// Each link is worked on from both ends, and returned from its lower one.
pub fn plain_links(graph: Graph, joins_at_shores: Bool) -> List<PlainLink> {
  var links = List<PlainLink>(), has_grown = true
  for (low, high) in graph.borders() {
    links.push(PlainLink { start: low, end: high, carrier: 0, is_firm: true })
    links.push(PlainLink { start: high, end: low, carrier: 0, is_firm: true })
  }

  while has_grown {
    has_grown = false
    for made in plain_series(links, graph, joins_at_shores) + plain_parallel(links) {
      if links.any(link => outdoes(link, made)) { continue }
      links.retain(link => not outdoes(made, link))
      links.push(made)
      has_grown = true
    }
  }

  links.filter(link => link.start < link.end).sorted()
}
