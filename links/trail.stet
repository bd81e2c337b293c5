// A link's route, kept from one advance to the next so that each needn't go over all of it again.
import ../game/board { Board, Cell, Spot }
import ../game/position { Position }
import ./link as links { Link, halves, is_on }

pub type Trail {
  pub readonly link: Frozen<Link>,
  route: List<Spot>,
  filled: Size,  // None of the route's spots before this one is empty.
}
  claim @filled <= @route.size

pub fn Trail.new(take link: Frozen<Link>, take route: List<Spot>) -> Trail {
  Trail { link, route, filled: 0 }
}

// Returns the first empty cell on the route of `link`, which is what answers have left of the
// trail's own. If it returns none, there isn't one or the trail was lost, so drop it.
pub fn Trail.next_empty_cell(edit self, link: Frozen<Link>, position: Position) -> Cell? {
  proved require is_on(@link, position.board) and is_on(link, position.board)
  claim identical(@link, link)
  claim if result is some(cell) { link.carrier.has(cell) and position.is_free(cell) }

  earlier = replace(edit @link, link)
  if not @follow(earlier, link, proof_only(position.board.value)) { return none }
  @filled += try @route[@filled..].find_where(spot => position.is_free(spot))
  cell = @route[@filled]
  if link.carrier.has(cell) { cell } else { none }
}

// Mends the route for each part that has changed, or returns false if that takes all of it. An
// answer keeps the shape of a series, and takes a cell from the carrier of any part that it
// changes.
fn Trail.follow(edit self, before: Link, after: Link, board: ProofOnly<Board>) -> Bool {
  proved require is_on(before, board) and is_on(after, board)
  claim identical(@link, old @link)
  claim terminates
  claim never panics except ["deep recursion"]
  decreases before.length

  if after.carrier.has_all(before.carrier) { return true }
  if halves(before) is some((near, far)) and halves(after) is some((new_near, new_far)) {
    // allow(deep-input): each call goes one level down a tree that's kept shallow.
    return @follow(near, new_near, board) and @follow(far, new_far, board)
  }

  // For a part that's much of the link, two routes of it cost more than one of the whole.
  if 4 * before.length > @route.size { return false }
  (left, taken) = differences(links.route(before, board), links.route(after, board))
  first = left.first() else return taken.is_empty()

  // Only stones are passed twice, so a detour that has none leaves the loops as they were.
  if not (left + taken).all(spot => before.carrier.has(spot)) { return false }
  at = @route.find(first) else return true  // It's inside a loop that was cut out.
  if not @route[at..].starts_with(left) { return false }
  @filled = min(@filled, at)
  @route.replace_range(at, at + left.size, taken)
  true
}

// What's left of two paths without the spots that both start with, and those that both end with.
fn differences(a: [Spot], b: [Spot]) -> (List<Spot>, List<Spot>) {
  start = a.common_prefix(b).size
  end = a[start..].common_suffix(b[start..]).size
  (copy a[start..a.size - end], copy b[start..b.size - end])
}
