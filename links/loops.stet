// Cuts the loops out of joined connections. Two connections may run over the same stones, so
// without this each join could double a link's length, and with it the time of every later call.
//
// Loops are cut at two points: from a finished connection before it's joined, and from the finished
// parts of the result. The second is enough to bound the time, but both are needed to keep the
// routes that callers get. A link that crosses itself holds several routes, and which one is left
// depends on when its loops were cut. In a race the order of its advances does too, since a part
// counts no moves once it has been cut. loops.tests has a route that shows this.
part of connection

// Before a join: the link of a connection that has no empty cell left. One that's longer than the
// map must have loops, so it's replaced by the chain along its route.
fn Connection.finished_link(self) -> Frozen<Link> {
  proved require every cell: Int { not @relies_on(cell) }

  if @link.length > @position.board.spot_count() { balanced.along(@route()) } else { @link }
}

// After a join: the link to keep, and its plain length. Straightening takes as long as a route
// does, so it waits until the link has outgrown both the map and the length that it had last time.
fn cut_loops_if_outgrown(
  take link: Frozen<Link>,
  plain_length: Size,
  position: Position,
  player: Player,
) -> (Frozen<Link>, Size) {
  proved require stands(link, position, player) and links.is_nothing(link.weak)
  proved require position.owner(link.start) == player and position.owner(link.end) == player

  if link.length <= 2 * (position.board.spot_count() + plain_length) { return (link, plain_length) }
  straight = straightened(link, position, player)
  (straight, straight.length)
}

// Replaces each part of a series that has no empty cell left with the chain along its route, which
// has no loops and no moves. The other parts are kept, and so are their replies.
fn straightened(link: Frozen<Link>, position: Position, player: Player) -> Frozen<Link> {
  proved require stands(link, position, player) and links.is_nothing(link.weak)
  proved require position.owner(link.start) == player and position.owner(link.end) == player

  claim result.start == link.start and result.end == link.end and result.moves <= link.moves
  claim stands(result, position, player) and links.is_nothing(result.weak)
  claim every cell: Int { result.carrier.has(cell) == link.carrier.has(cell) }
  claim terminates
  decreases link.length

  if link.carrier.is_empty() {
    // One that's such a chain already may be shared by many parts, so it isn't copied.
    chain = links.route(link, proof_only(position.board.value))
    return if link.moves == 0 and link.length < chain.size { link } else { balanced.along(chain) }
  }

  (near, far) = links.halves(link) else return link

  // allow(deep-input): each call goes one level down a tree that's kept shallow.
  balanced.series(straightened(near, position, player), straightened(far, position, player))
}
