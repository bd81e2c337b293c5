// Keeps a long series shallow, as a tree that's balanced by length. If each join only nested the
// last, a route would take quadratic time, and a long enough one would overflow the stack.
import ../game/board { Board, Spot, is_path }
import ./link as links { Link, fit_in_series, halves, is_on }

// Joins two links that meet at a stone, putting the shorter one inside the longer.
pub fn series(a: Frozen<Link>, b: Frozen<Link>) -> Frozen<Link> {
  proved require fit_in_series(a, b)
  claim result.is_series_of(a, b)
  claim terminates
  decreases a.length + b.length

  if outweighs(a, b) and halves(a) is some((outer, inner)) {
    // allow(deep-input): each call goes one level down a tree that's kept shallow.
    return rotated(outer, series(inner, b))
  }

  if outweighs(b, a) and halves(b) is some((inner, outer)) {
    return rotated(series(a, inner), outer)
  }

  pair(a, b)
}

// The link along a chain of stones.
pub fn along(chain: [Spot]) -> Frozen<Link> {
  claim result.start == chain[0] and result.end == chain[chain.size - 1] and result.moves == 0
  claim every spot: Int {
    if result.needs_stone(spot) {
      any stone in chain { stone == spot }
    }
  }

  claim every board: Board {
    if is_path(chain, result.start, result.end, board) { is_on(result, board) }
  }

  claim terminates

  if chain.size <= 2 {
    return Frozen.of(links.touch(chain[0], chain[chain.size - 1]))
  }

  // allow(deep-input): each call has half of the chain.
  pair(along(chain[..chain.size / 2 + 1]), along(chain[chain.size / 2..]))
}

// Joins two links that are nearly in balance, moving part of the longer one across if they aren't.
fn rotated(a: Frozen<Link>, b: Frozen<Link>) -> Frozen<Link> {
  proved require fit_in_series(a, b)
  claim result.is_series_of(a, b)

  if outweighs(a, b) and halves(a) is some((outer, inner)) {
    if inner.length >= 2 * outer.length and halves(inner) is some((first, second)) {
      return pair(pair(outer, first), pair(second, b))
    }

    return pair(outer, pair(inner, b))
  }

  if outweighs(b, a) and halves(b) is some((inner, outer)) {
    if inner.length >= 2 * outer.length and halves(inner) is some((first, second)) {
      return pair(pair(a, first), pair(second, outer))
    }

    return pair(pair(a, inner), outer)
  }

  pair(a, b)
}

// This ratio of 3, and that of 2 for a double rotation, are those of Adams's weight-balanced trees.
fn outweighs(a: Link, b: Link) -> Bool { a.length > 3 * b.length }

fn pair(a: Frozen<Link>, b: Frozen<Link>) -> Frozen<Link> {
  proved require fit_in_series(a, b)
  claim result.is_series_of(a, b)

  Frozen.of(links.series(a, b))
}
