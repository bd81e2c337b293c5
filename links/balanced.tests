import random

fn depth(link: Link) -> Int {
  (a, b) = halves(link) else return 0
  max(depth(a), depth(b)) + 1
}

// Where each link of a series starts.
fn starts(link: Link) -> List<Size> {
  (a, b) = halves(link) else return [link.start]
  starts(a) + starts(b)
}

// A link that can't be halved, from a spot to the next.
fn piece(start: Size, length: Size) -> Frozen<Link> {
  var link = Frozen.of(links.touch(start, start + 1))
  for _ in 1..length { link = pair(Frozen.of(links.touch(start, start)), link) }
  Frozen.of(links.parallel(link, link))
}

fn turned(link: Frozen<Link>) -> Frozen<Link> { links.view(link, link.end, link.carrier) }

type Order = forward | backward | outward | shuffled

test "a series stays shallow and in order, however it's put together" {
  (order, longest) = (each(Order.all), each(1, 30))
  var rng = random.new(1)
  var parts = List.filled_by(1024, start => piece(start, rng.between(1, longest)))
  while parts.size > 1 {
    at = match order {
      :forward => 0
      :backward => parts.size - 2
      :outward => (parts.size - 1) / 2
      :shuffled => rng.below(parts.size - 1)
    }

    next = parts.remove(at + 1)
    parts[at] = if rng.chance(0.5) {
      series(parts[at], next)
    } else {
      turned(series(turned(next), turned(parts[at])))
    }
  }

  expect depth(parts[0]) <= 25  // A level keeps at most 3/4 of the length.
  expect starts(parts[0]) == List<Size>.filled_by(1024, start => start)
}
