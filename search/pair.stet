// The links that the search keeps between one pair of nodes.
//
// A link's mask has the bits of its carrier, and also those of its ends if they're empty cells. So
// one test shows that two links neither overlap nor run over each other's ends. A link's size
// counts only its carrier.
import ./findings { LinkId, Origin, record }
import ./graph { Node }
import ./mask { Mask }

pub data Entry<width> { mask: Mask<width>, id: LinkId }

// A firm link that waits for the search to reach its size.
pub data Queued<width> { entry: Entry<width>, size: Size }

pub data Pair<width> {
  low: Node,
  high: Node,
  ends: Mask<width>,
  firm: List<Entry<width>> = [],
  threats: List<Entry<width>> = [],
  queued: List<Queued<width>> = [],
}

// Says whether some link in the list needs no cell that's outside the mask.
pub inline fn has_part_of<width>(entries: [Entry<width>], mask: Mask<width>) -> Bool {
  entries.any(entry => entry.mask.is_within(mask))
}

// Some threats in parallel. Its weak cells are those that all of them need.
data Bundle<width> { mask: Mask<width>, weak: Mask<width>, id: LinkId }

// Queues the firm links that a new threat makes in parallel with the earlier ones.
pub fn Pair.join_in_parallel<width>(edit self, threat: Entry<width>, edit origins: List<Origin>) {
  weak = threat.mask.without(@ends)
  var shared = weak
  for other in @threats { shared = shared.intersection(other.mask) }
  if shared.is_empty() {
    @widen(Bundle { mask: threat.mask, weak, id: threat.id }, edit origins)
  }
}

// Some threat has to avoid the bundle's lowest weak cell, so only those that do are tried next.
fn Pair.widen<width>(edit self, bundle: Bundle<width>, edit origins: List<Origin>) {
  cell = bundle.weak.lowest()
  for at in 0..@threats.size {
    threat = @threats[at]
    if threat.mask.overlaps(cell) { continue }
    mask = bundle.mask.union(threat.mask)
    if has_part_of(@firm, mask) or @queued.any(link => link.entry.mask.is_within(mask)) { continue }

    weak = bundle.weak.intersection(threat.mask)
    id = record(edit origins, :parallel(bundle.id, threat.id))
    if weak.is_empty() {
      @queued.push(Queued { entry: Entry { mask, id }, size: mask.without(@ends).count() })
    } else {
      queued_before = @queued.size

      // allow(may-not-terminate): each call has fewer weak cells.
      @widen(Bundle { mask, weak, id }, edit origins)
      if @queued.size == queued_before { origins.truncate(id) }
    }
  }
}
