// The links that the search keeps between one pair of nodes.
//
// A link's mask has the bits of its carrier, and also those of its ends if they're empty cells. So
// one test shows that two links neither overlap nor run over each other's ends. A link's size
// counts only its carrier.
import ./bundler { Bundler, Rival }
import ./findings { LinkId, Origin, record }
import ./graph { Node }
import ./limits { ListSize }
import ./mask { Mask }

pub data Entry<width> { mask: Mask<width>, id: LinkId }

// Links of one kind, smallest first.
pub type Kept<width> {
  pub readonly entries: List<Entry<width>>,
  pub readonly shared: Mask<width>,  // The bits that they all have.
}

fn Kept.new<width>() -> Kept<width> { Kept { entries: [], shared: Mask<width>.full() } }

// Says whether some link in the list needs no cell that's outside the mask.
pub inline fn Kept.has_part_of<width>(self, mask: Mask<width>) -> Bool {
  @entries.any(entry => entry.mask.is_within(mask))
}

pub inline fn Kept.wants<width>(self, mask: Mask<width>, limit: ListSize) -> Bool {
  not @shared.is_within(mask) or (@entries.size < limit and not @has_part_of(mask))
}

pub fn Kept.add<width>(edit self, entry: Entry<width>) {
  @entries.push(entry)
  @shared = @shared.intersection(entry.mask)
}

// A firm link that waits for the search to reach its size.
pub data Queued<width> { entry: Entry<width>, size: Size }

pub type Pair<width> {
  pub low: Node,
  pub high: Node,
  pub ends: Mask<width>,
  pub firm: Kept<width>,
  pub threats: Kept<width>,
  pub queued: List<Queued<width>> = [],
}

pub fn Pair.new<width>(low: Node, high: Node, ends: Mask<width>) -> Pair<width> {
  Pair { low, high, ends, firm: Kept<width>.new(), threats: Kept<width>.new() }
}

// Queues the firm links that the newest threat makes in parallel with the earlier ones.
pub fn Pair.join_in_parallel<width>(
  edit self,
  edit bundler: Bundler<width>,
  edit origins: List<Origin>,
) {
  if not @threats.shared.is_within(@ends) { return }
  bundler.clear()
  for Entry { mask, id } in @threats.entries { bundler.add_threat(mask, id) }
  for Entry { mask, id } in @firm.entries { bundler.add_rival(Rival { mask, size: 0, id }) }
  for Queued { entry, size } in @queued {
    bundler.add_rival(Rival { mask: entry.mask, size: u32(size), id: entry.id })
  }

  known = bundler.rivals.size
  bundler.join(@ends, edit origins)
  for Rival { mask, size, id } in bundler.rivals[known..] {
    @queued.push(Queued { entry: Entry { mask, id }, size })
  }
}

// Returns the smallest firm link, or else the threats in parallel, with as few weak cells as can
// be.
pub fn Pair.best<width>(self, edit origins: List<Origin>) -> LinkId? {
  if @firm.entries.first() is some(smallest) { return smallest.id }
  first = try @threats.entries.first()
  var id = first.id, weak = first.mask
  for threat in @threats.entries {
    if weak.is_within(threat.mask) { continue }
    weak = weak.intersection(threat.mask)
    id = record(edit origins, :parallel(id, threat.id))
  }

  id
}
