// The links that the search keeps between one pair of nodes.
//
// A link's mask has the bits of its carrier, and also those of its ends if they're empty cells. So
// one test shows that two links neither overlap nor run over each other's ends. A link's size
// counts only its carrier.
import ./findings { LinkId, Origin, record }
import ./graph { Node }
import ./limits { Limits, ListSize }
import ./mask { Mask }

pub data Entry<width> { mask: Mask<width>, id: LinkId }

// Links of one kind, smallest first.
pub type Kept<width> {
  pub readonly entries: List<Entry<width>>,
  pub readonly shared: Mask<width>,  // The bits that they all have.
}

fn Kept.new<width>() -> Kept<width> { Kept { entries: [], shared: Mask<width>.full() } }

// Says whether some link in the list needs no cell that's outside the mask.
pub inline fn Kept.has_part_of<width>(self, mask: Mask<width>) -> Bool {
  @entries.any(entry => entry.mask.is_within(mask))
}

pub inline fn Kept.wants<width>(self, mask: Mask<width>, limit: ListSize) -> Bool {
  not @shared.is_within(mask) or (@entries.size < limit and not @has_part_of(mask))
}

pub fn Kept.add<width>(edit self, entry: Entry<width>) {
  @entries.push(entry)
  @shared = @shared.intersection(entry.mask)
}

// A firm link that waits for the search to reach its size.
pub data Queued<width> { entry: Entry<width>, size: Size }

pub type Pair<width> {
  pub low: Node,
  pub high: Node,
  pub ends: Mask<width>,
  pub firm: Kept<width>,
  pub threats: Kept<width>,
  pub queued: List<Queued<width>> = [],
}

pub fn Pair.new<width>(low: Node, high: Node, ends: Mask<width>) -> Pair<width> {
  Pair { low, high, ends, firm: Kept<width>.new(), threats: Kept<width>.new() }
}

// Some threats in parallel. Its weak cells are those that all of them need.
data Bundle<width> { mask: Mask<width>, weak: Mask<width>, id: LinkId, branches: Size }

// Queues the firm links that the newest threat makes in parallel with the earlier ones.
pub fn Pair.join_in_parallel<width>(edit self, limits: Limits, edit origins: List<Origin>) {
  if not @threats.shared.is_within(@ends) { return }
  Entry { mask, id } = @threats.entries[@threats.entries.size - 1]
  @widen(Bundle { mask, weak: mask.without(@ends), id, branches: 1 }, limits, edit origins)
}

// Some threat has to avoid the bundle's lowest weak cell, so only those that do are tried next.
fn Pair.widen<width>(edit self, bundle: Bundle<width>, limits: Limits, edit origins: List<Origin>) {
  cell = bundle.weak.lowest()
  branches = bundle.branches + 1
  for at in 0..@threats.entries.size {
    threat = @threats.entries[at]
    weak = bundle.weak.intersection(threat.mask)
    if weak.overlaps(cell) or (branches >= limits.branches and not weak.is_empty()) { continue }

    mask = bundle.mask.union(threat.mask)
    size = mask.without(@ends).count()
    if size > limits.carrier or not @will_want(mask, size, limits.firm_links) { continue }

    id = record(edit origins, :parallel(bundle.id, threat.id))
    if weak.is_empty() {
      @queued.push(Queued { entry: Entry { mask, id }, size })
    } else {
      queued_before = @queued.size

      // allow(may-not-terminate): each call has fewer weak cells.
      @widen(Bundle { mask, weak, id, branches }, limits, edit origins)
      if @queued.size == queued_before { origins.truncate(id) }
    }
  }
}

// Says whether a firm link would be wanted once those that are queued ahead of it have been kept.
inline fn Pair.will_want<width>(self, mask: Mask<width>, size: Size, limit: ListSize) -> Bool {
  if not @firm.wants(mask, limit) { return false }
  var shared = @firm.shared, count = @firm.entries.size
  for link in @queued {
    if link.size > size { continue }
    if link.entry.mask.is_within(mask) { return false }
    shared = shared.intersection(link.entry.mask)
    count += 1
  }

  count < limit or not shared.is_within(mask)
}

// Returns the smallest firm link, or else the threats in parallel, with as few weak cells as can
// be.
pub fn Pair.best<width>(self, edit origins: List<Origin>) -> LinkId? {
  if @firm.entries.first() is some(smallest) { return smallest.id }
  first = try @threats.entries.first()
  var id = first.id, weak = first.mask
  for threat in @threats.entries {
    if weak.is_within(threat.mask) { continue }
    weak = weak.intersection(threat.mask)
    id = record(edit origins, :parallel(id, threat.id))
  }

  id
}
