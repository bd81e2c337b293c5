// Links, and the only five ways to make one. The fields can't be set from outside, so every Link is
// a proof, whatever the code that asked for it has got wrong.
import bitset { BitSet }
import ../game/board { Board, Cell, Spot, is_path }

type Rule =
  | touch
  | series(Frozen<Link>, Frozen<Link>)  // They meet at a stone.
  | threat(Frozen<Link>, Frozen<Link>)  // They meet at an empty cell, the key.
  | parallel(Frozen<Link>, Frozen<Link>)
  | view(Frozen<Link>)  // It's seen from either end, less the cells that the player has filled.

// A way for the owner of its stones to join `start` to `end` by playing only in `carrier`. It has a
// reply to an intrusion on any cell that isn't in `weak`. A link with no weak cells is firm.
pub type Link {
  pub readonly start: Spot,
  pub readonly end: Spot,
  pub readonly carrier: BitSet,
  pub readonly weak: BitSet,
  pub readonly moves: Size,   // The most keys that have to be played to finish it.
  pub readonly length: Size,  // The most touches on one way through it, loops included.
  rule: Rule,
}
  claim is_subset(@weak, @carrier)
  claim if @moves == 0 { is_nothing(@carrier) }
  claim @moves == match @rule {
    :touch => 0
    :series(a, b) => a.moves + b.moves
    :threat(a, b) => a.moves + b.moves + 1
    :parallel(a, b) => max(a.moves, b.moves)
    :view(inner) => inner.moves
  }
  claim @length >= 1
  claim @length == match @rule {
    :touch => 1
    :series(a, b) | :threat(a, b) => a.length + b.length
    :parallel(a, b) => max(a.length, b.length)
    :view(inner) => inner.length
  }
  claim if @rule is :series(a, b) | :threat(a, b) | :parallel(a, b) {
    is_subset(a.carrier, @carrier) and is_subset(b.carrier, @carrier)
  }
  claim if @rule is :series(a, b) | :threat(a, b) {
    @start == a.start and @end == b.end and fit_in_series(a, b)
  }
  claim match @rule {
    :touch => is_nothing(@weak) and is_nothing(@carrier)
    :series(a, b) => is_nothing(@weak) and is_union(@carrier, a.carrier, b.carrier)
    :threat(a, _) => is_subset(@carrier, @weak) and @carrier.has(a.end)
    :parallel(a, b) => {
      @start == a.start == b.start
        and @end == a.end == b.end
        and every cell: Int { @weak.has(cell) == (a.weak.has(cell) and b.weak.has(cell)) }
    }
    :view(inner) => {
      inner.has_end(@start)
        and @end == inner.other_end(@start)
        and is_nothing(@weak)
        and is_subset(@carrier, inner.carrier)
        and are_apart(@carrier, inner.weak)
    }
  }

pub fn Link.has_end(self, spot: Int) -> Bool { spot == @start or spot == @end }

pub fn Link.other_end(self, end: Spot) -> Spot {
  if end == @start { @end } else { @start }
}

pub spec fn is_subset(part: BitSet, whole: BitSet) -> Bool {
  every cell: Int {
    if part.has(cell) { whole.has(cell) }
  }
}

pub spec fn is_nothing(cells: BitSet) -> Bool {
  every cell: Int { not cells.has(cell) }
}

spec fn is_union(cells: BitSet, a: BitSet, b: BitSet) -> Bool {
  every cell: Int { cells.has(cell) == (a.has(cell) or b.has(cell)) }
}

spec fn are_apart(a: BitSet, b: BitSet) -> Bool {
  every cell: Int { not (a.has(cell) and b.has(cell)) }
}

// If the carriers shared a cell, one intrusion there would need two replies.
pub spec fn fit_in_series(a: Link, b: Link) -> Bool {
  a.end == b.start and is_nothing(a.weak) and is_nothing(b.weak) and are_apart(a.carrier, b.carrier)
}

// It's the two in series, however its parts are grouped.
pub spec fn Link.is_series_of(self, a: Link, b: Link) -> Bool {
  fit_in_series(a, b)
    and @start == a.start
    and @end == b.end
    and is_nothing(@weak)
    and is_union(@carrier, a.carrier, b.carrier)
    and @moves == a.moves + b.moves
    and (every spot: Int {
      @needs_stone(spot) == (spot == a.end or a.needs_stone(spot) or b.needs_stone(spot))
    })
    and every board: Board { is_on(self, board) == (is_on(a, board) and is_on(b, board)) }
}

// The stones aren't stored, since a set for each step of a long chain would fill the memory.
pub spec fn Link.needs_stone(self, spot: Int) -> Bool {
  match @rule {
    :touch => false
    :series(a, b) => spot == a.end or a.needs_stone(spot) or b.needs_stone(spot)
    :threat(a, b) | :parallel(a, b) => a.needs_stone(spot) or b.needs_stone(spot)
    :view(inner) => inner.needs_stone(spot) or (inner.carrier.has(spot) and not @carrier.has(spot))
  }
}

// Everything that the link takes to be touching does touch on this board.
pub spec fn is_on(link: Link, board: Board) -> Bool {
  match link.rule {
    :touch => link.start == link.end or board.touches(link.start, link.end)
    :series(a, b) | :threat(a, b) | :parallel(a, b) => is_on(a, board) and is_on(b, board)
    :view(inner) => is_on(inner, board)
  }
}

pub fn touch(start: Spot, end: Spot) -> Link {
  Link { start, end, carrier: BitSet(), weak: BitSet(), moves: 0, length: 1, rule: :touch }
}

pub fn can_join_in_series(a: Link, b: Link) -> Bool {
  claim result == fit_in_series(a, b)

  a.end == b.start and a.weak.is_empty() and b.weak.is_empty() and not a.carrier.has_any(b.carrier)
}

// Joins two links that meet at a stone.
pub fn series(take a: Frozen<Link>, take b: Frozen<Link>) -> Link {
  proved require fit_in_series(a, b)

  (carrier, moves) = (union(a.carrier, b.carrier), a.moves + b.moves)
  length = a.length + b.length
  Link { start: a.start, end: b.end, carrier, weak: BitSet(), moves, length, rule: :series(a, b) }
}

// Joins two links that meet at an empty cell. It takes a move there to make the result firm.
pub fn threat(take a: Frozen<Link>, take b: Frozen<Link>) -> Link {
  proved require fit_in_series(a, b)

  var carrier = union(a.carrier, b.carrier)
  carrier.add(a.end)
  (moves, length) = (a.moves + b.moves + 1, a.length + b.length)
  Link { start: a.start, end: b.end, carrier, weak: carrier, moves, length, rule: :threat(a, b) }
}

// Joins two links that have the same ends. An intrusion has to break both to break the result.
pub fn parallel(take a: Frozen<Link>, take b: Frozen<Link>) -> Link {
  proved require a.start == b.start and a.end == b.end

  var weak = copy a.weak
  weak.retain_all(b.weak)
  (carrier, moves) = (union(a.carrier, b.carrier), max(a.moves, b.moves))
  length = max(a.length, b.length)
  Link { start: a.start, end: a.end, carrier, weak, moves, length, rule: :parallel(a, b) }
}

// The same link from either of its ends, once the player has filled all of its cells but those in
// `empty`. It's wrapped and not rebuilt, since its branches share their parts, and visiting them
// all could take exponential time.
pub fn view(link: Frozen<Link>, start: Spot, empty: BitSet) -> Frozen<Link> {
  proved require link.has_end(start) and are_apart(link.weak, empty)

  claim result.start == start and result.end == link.other_end(start) and is_nothing(result.weak)
  claim result.moves == link.moves and result.length == link.length
  claim every cell: Int {
    result.carrier.has(cell) == (link.carrier.has(cell) and empty.has(cell))
  }

  claim every spot: Int {
    result.needs_stone(spot)
      == (link.needs_stone(spot) or (link.carrier.has(spot) and not empty.has(spot)))
  }

  claim every board: Board { is_on(result, board) == is_on(link, board) }

  if start == link.start and empty.has_all(link.carrier) { return link }
  var carrier = copy link.carrier
  carrier.retain_all(empty)
  inner = if link.rule is :view(viewed) { viewed } else { link }
  (end, moves, length) = (link.other_end(start), link.moves, link.length)
  Frozen.of(Link { start, end, carrier, weak: BitSet(), moves, length, rule: :view(inner) })
}

// The two links that a series is made of, in order from its start.
pub fn halves(link: Link) -> (Frozen<Link>, Frozen<Link>)? {
  claim if result is some((near, far)) { link.is_series_of(near, far) }
  claim if result is some((near, far)) { near.length + far.length == link.length }

  match link.rule {
    :series(a, b) => (a, b)
    :view(inner) => {
      (a, b) = try halves(inner)
      (near, far) = if inner.start == link.start { (a, b) } else { (b, a) }
      (view(near, link.start, link.carrier), view(far, a.end, link.carrier))
    }
    :touch | :threat(_, _) | :parallel(_, _) => none
  }
}

fn union(take a: BitSet, b: BitSet) -> BitSet {
  claim every cell: Int { result.has(cell) == ((old a).has(cell) or b.has(cell)) }

  a.add_all(b)
  a
}

// What's left of a link once the reply, if it needs one, has been played.
pub data Answer { reply: Cell?, link: Frozen<Link> }

// It's a firm link between the same ends, which relies on nothing new but the reply.
spec fn Answer.is_left_of(self, link: Link) -> Bool {
  @link.start == link.start
    and @link.end == link.end
    and is_nothing(@link.weak)
    and is_subset(@link.carrier, link.carrier)
    and @link.moves + Int(@reply is not none) <= link.moves
    and @link.length <= link.length
    and (if @reply is some(reply) { link.carrier.has(reply) })
    and (every spot: Int {
      if @link.needs_stone(spot) {
        link.needs_stone(spot) or (@reply is some(reply) and reply == spot)
      }
    })
    and every board: Board {
      if is_on(link, board) { is_on(@link, board) }
    }
}

// Turns the answer of the link inside a view into the view's own, where a filled cell is no reply.
fn Answer.through(self, outer: Link) -> Answer {
  proved require @link.has_end(outer.start) and is_nothing(@link.weak)

  reply = if @reply is some(cell) and outer.carrier.has(cell) { @reply } else { none }
  Answer { reply, link: view(@link, outer.start, outer.carrier) }
}

pub fn answer(link: Frozen<Link>, intrusion: Int) -> Answer {
  proved require not link.weak.has(intrusion)

  claim result.is_left_of(link) and not result.link.carrier.has(intrusion)
  claim if result.reply is some(reply) { reply != intrusion }

  if link.weak.is_empty() and not link.carrier.has(intrusion) {
    return Answer { reply: none, link }
  }

  match link.rule {
    :touch => panic("a touch has no carrier")
    :threat(a, b) => Answer { reply: a.end, link: Frozen.of(series(a, b)) }
    :parallel(a, b) => if a.weak.has(intrusion) {
      answer(b, intrusion)
    } else {
      answer(a, intrusion)
    }
    :series(a, b) => if a.carrier.has(intrusion) {
      part = answer(a, intrusion)
      Answer { reply: part.reply, link: Frozen.of(series(part.link, b)) }
    } else {
      part = answer(b, intrusion)
      Answer { reply: part.reply, link: Frozen.of(series(a, part.link)) }
    }
    :view(inner) => answer(inner, intrusion).through(link)
  }
}

// Makes a link firm by moving first, which is the same as answering an intrusion on no cell.
pub fn secure(link: Frozen<Link>) -> Answer { answer(link, -1) }

// Plays the next key on the link's route, and gives up the branches that would have avoided it.
pub fn shorten(link: Frozen<Link>) -> Answer {
  claim result.is_left_of(link)
  claim result.link.moves < link.moves or link.moves == 0

  match link.rule {
    :touch => Answer { reply: none, link }
    :threat(a, b) => Answer { reply: a.end, link: Frozen.of(series(a, b)) }
    :parallel(a, _) => shorten(a)
    :series(a, b) => if a.moves > 0 {
      part = shorten(a)
      Answer { reply: part.reply, link: Frozen.of(series(part.link, b)) }
    } else {
      part = shorten(b)
      Answer { reply: part.reply, link: Frozen.of(series(a, part.link)) }
    }
    :view(inner) => shorten(inner).through(link)
  }
}

// Returns one of the chains that the link could become, with both of its ends.
pub fn route(link: Link, board: ProofOnly<Board>) -> List<Spot> {
  proved require is_on(link, board)

  claim is_path(result, link.start, link.end, board)
  claim every spot in result {
    spot == link.start or spot == link.end or link.carrier.has(spot) or link.needs_stone(spot)
  }

  match link.rule {
    :touch => if link.start == link.end { [link.start] } else { [link.start, link.end] }
    :series(a, b) | :threat(a, b) => splice(route(a, board), route(b, board))
    :parallel(a, _) => route(a, board)
    :view(inner) => {
      spots = route(inner, board)
      if inner.start == link.start { spots } else { spots.reversed() }
    }
  }
}

// Follows one path until it first meets the other, and then that one, so no spot is visited twice.
fn splice(first: [Spot], second: [Spot]) -> List<Spot> {
  later = Set.of(second)
  leave = first.find_where(spot => later.has(spot)) else panic("the paths meet")
  enter = second.find(first[leave]) else panic("the paths meet")
  first[..leave] + second[enter..]
}

// The path that `route` follows, before its loops are cut out.
pub spec fn walk(link: Link) -> [Spot] {
  claim result.size >= 1

  match link.rule {
    :touch => if link.start == link.end { [link.start] } else { [link.start, link.end] }
    :series(a, b) | :threat(a, b) => walk(a) + walk(b)[1..]
    :parallel(a, _) => walk(a)
    :view(inner) => if inner.start == link.start { walk(inner) } else { walk(inner).reversed() }
  }
}

pub proof fn walk_is_a_path(link: Link, board: Board) {
  require is_on(link, board)
  claim is_path(walk(link), link.start, link.end, board)
  claim every spot in walk(link) {
    spot == link.start or spot == link.end or link.carrier.has(spot) or link.needs_stone(spot)
  }

  if link.rule is :series(a, b) | :threat(a, b) | :parallel(a, b) {
    walk_is_a_path(a, board)
    walk_is_a_path(b, board)
  }

  if link.rule is :view(inner) { walk_is_a_path(inner, board) }
}
