// Why the chains of queued links have no loops, though their items are reused. Each item has just
// one thing that points to it, and is deeper than the one that it points to.
part of pairs

spec data Place { holder: Holder, depth: Int }
spec type Holder = nobody | vacant | pair(Int) | item(Int)

// Anything may point to 0, which ends a chain.
spec fn is_held(places: [Place], at: Int, holder: Holder) -> Bool {
  0 <= at < places.size and (at == 0 or places[at].holder == holder)
}

spec fn grown(places: [Place]) -> [Place] { places + [Place { holder: :nobody, depth: 0 }] }

// Moves an item from the front of one chain to the front of another. It pointed to `before`, and
// points to `now`.
spec fn rechained(places: [Place], at: Int, to: Holder, before: Int, now: Int) -> [Place] {
  if not (0 <= at < places.size and 0 <= before < places.size and 0 <= now < places.size) {
    return places
  }

  places
    .with_item_at(before, Place { ..places[before], holder: places[at].holder })
    .with_item_at(now, Place { ..places[now], holder: :item(at) })
    .with_item_at(at, Place { holder: to, depth: places[now].depth + 1 })
}
