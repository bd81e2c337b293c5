// The links that the search keeps between one pair of nodes.
//
// A link's mask has the bits of its carrier, and also those of its ends if they're empty cells. So
// one test shows that two links neither overlap nor run over each other's ends. A link's size
// counts only its carrier.
import ./findings { LinkId }
import ./graph { Node }
import ./mask { Mask }

pub data Entry<width> { mask: Mask<width>, id: LinkId }

pub data Pair<width> {
  low: Node,
  high: Node,
  ends: Mask<width>,
  firm: List<Entry<width>> = [],
  threats: List<Entry<width>> = [],
}

// Says whether some link in the list needs no cell that's outside the mask.
pub inline fn has_part_of<width>(entries: [Entry<width>], mask: Mask<width>) -> Bool {
  entries.any(entry => entry.mask.is_within(mask))
}
