// How each link was made, which is all that's needed to spell one out for the check.
import ./graph { Node }

// A firm link, as seen from one of its ends. Link n is spoke 2n from one end, and 2n + 1 from the
// other.
pub type Spoke = u32

// Two spokes from the same middle node. If that's an empty cell, they make a threat.
pub data Series { first: Spoke, second: Spoke }

// Threats in parallel: one of them, and the bundle of those before it.
pub data Bundle { threat: Series, earlier: BundleId? }
pub type BundleId = u32

pub type Origin = touch | series(Series) | parallel(BundleId)

pub type Lineage {
  pub readonly origins: List<Origin> = [],  // For each firm link.
  pub readonly far_ends: List<Node> = [],   // For each spoke.
  pub readonly bundles: List<Bundle> = [],
}

pub fn Lineage.new(likely_links: Size) -> Lineage {
  var made = Lineage {}
  made.origins.reserve(likely_links)
  made.far_ends.reserve(2 * likely_links)
  made.bundles.reserve(2 * likely_links)
  made
}

// Returns the link's spoke from `start`.
pub inline fn Lineage.add_firm(edit self, start: Node, end: Node, origin: Origin) -> Spoke {
  @origins.push(origin)
  @far_ends.push(end)
  @far_ends.push(start)
  Spoke(@far_ends.size - 2)
}

pub inline fn Lineage.add_bundle(edit self, earlier: BundleId?, threat: Series) -> BundleId {
  @bundles.push(Bundle { threat, earlier })
  BundleId(@bundles.size - 1)
}

// Forgets a bundle and all later ones.
pub inline fn Lineage.drop_bundles(edit self, first: BundleId) { @bundles.truncate(first) }

pub inline fn Lineage.ends(self, series: Series) -> (Node, Node) {
  (@far_ends[series.first], @far_ends[series.second])
}

// For each firm link, the most stones that it may take to finish.
pub fn Lineage.count_moves(self) -> List<Size> {
  var moves = List<Size>()
  for origin in @origins {
    moves.push(match origin {
      :touch => 0
      :series(series) => moves_in_parts(series, moves)
      :parallel(bundle) => @slowest_threat(bundle, moves)
    })
  }

  moves
}

fn Lineage.slowest_threat(self, take id: BundleId, moves: [Size]) -> Size {
  var most: Size = 0
  loop {
    decreases id

    most = max(most, moves_in_parts(@bundles[id].threat, moves) + 1)
    earlier = @bundles[id].earlier else return most
    if earlier >= id { panic("a bundle is made only from an earlier one") }
    id = earlier
  }
}

// A threat takes one more move than this, for its key.
pub fn moves_in_parts(series: Series, moves: [Size]) -> Size {
  moves[series.first / 2] + moves[series.second / 2]
}

// The same link, seen from its other end.
pub inline fn reversed(spoke: Spoke) -> Spoke { spoke ^ 1 }
