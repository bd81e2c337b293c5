// Searches the game tree to settle one question: can the attacker force a win? The answer is a
// strategy, either theirs or one of their opponent's that at least draws.
//
// It's a proof-number search. Each position has an estimate of how much is left to do to settle it
// each way, and the search always tries the position that promises to help the most. So it can be
// stopped and taken up again at any point, and no one hopeless move can swallow all of its work.
import random
import ../analysis { moves_in_time }
import ../game/board { Cell, Player }
import ../game/position { Position, place_on_free }
import ../search/limits { Limits }
import ../search/links { Probe }
import ../search/work { Work }
import ./currents { rank_moves }
import ./key { Key }
import ./strategy as strategies { Strategy }

// A probe gets this much work for each spot and border, which is several times what one needs in
// Hex. Where links are too many to list, the work then goes on trying moves.
const probe_work = 20_000

// How many words the search's masks can have.
const widest_mask = 16

type NodeId = u32

// A move, and the position that it leads to once it has been tried.
data Edge { cell: u32, child: NodeId? = none }

// A position. Its player to move succeeds by winning if they're the attacker, and otherwise by not
// losing.
type Node {
  answer: Frozen<Strategy>? = none,
  to_succeed: Int = 1,
  to_fail: Int = 1,
  is_quiet: Bool = false,                    // The move that led here made no threat.
  moves: List<Edge> = [],                    // Those that aren't refuted, the likeliest first.
  refutations: List<Frozen<Strategy>> = [],  // Each answers all but its weak cells.
}

pub type Explorer {
  attacker: Player,
  limits: Limits,  // For each probe.
  map_size: Size,  // Its spots, and both ends of each border.
  expects_draws: Bool,
  nodes: List<Node> = [],
  ids: Map<Key, NodeId> = Map(),
}

// No one probe takes more than `limits.work`. All the positions have to follow from `start`.
pub fn Explorer.new(start: Position, attacker: Player, limits: Limits) -> Explorer {
  board = start.board
  var map_size = board.spot_count()
  for spot in 0..board.spot_count() { map_size += board.neighbors(spot).size }
  Explorer {
    attacker,
    limits: for_probes(limits, map_size),
    map_size,
    expects_draws: is_often_drawn(start),
  }
}

// Trying more moves proves more for the work than longer lists or joins at the shores do.
fn for_probes(limits: Limits, map_size: Size) -> Limits {
  usual = Limits {}
  Limits {
    ..limits,
    firm_links: min(limits.firm_links, usual.firm_links),
    threats: min(limits.threats, usual.threats),
    branches: min(limits.branches, usual.branches),
    joins_at_shores: false,
    work: min(limits.work, probe_work * map_size),
  }
}

// Fills the board at random many times, and says whether that ever left nobody joined.
fn is_often_drawn(start: Position) -> Bool {
  var rng = random.new(1)
  for _ in 0..32 {
    var full = copy start
    for cell in 0..full.board.cell_count {
      if full.is_free(cell) { place_on_free(edit full, Player.all[rng.below(2)], cell) }
    }

    if not Player.all.any(player => full.has_joined(player)) { return true }
  }

  false
}

// Tries one more position on the way to settling this one, and returns the answer if that's known.
// It does so even if the work is spent, but then only sees whether someone has joined or is cut
// off.
pub fn Explorer.step(
  edit self,
  take position: Position,
  take to_move: Player,
  edit work: Work,
) -> Frozen<Strategy>? {
  work.spend(:compare, position.board.cell_count, 4)
  var key = Key.of(position, to_move), path = List<NodeId>()
  root = @ids.get(key) else return @nodes[@add(position, to_move, key, edit work)].answer
  var id = root
  loop {
    best = @review(id, to_move, edit work) else break
    path.push(id)
    cell = @nodes[id].moves[best].cell
    position.place(to_move, cell) catch _ { panic("a node's moves are legal") }
    (key, to_move) = (key.after(to_move, cell), to_move.opponent())
    known = @nodes[id].moves[best].child else @ids.get(key)
    child = known else @add(position, to_move, key, edit work)
    @nodes[id].moves[best].child = child
    if known is none { break }
    id = child
  }

  for earlier in reverse path {
    to_move = to_move.opponent()
    _ = @review(earlier, to_move, edit work)
  }

  @nodes[root].answer
}

// Adds a winning strategy that the waiting player has in a position that has been tried. Returns
// the answer if that's known.
pub fn Explorer.learn(
  edit self,
  position: Position,
  to_move: Player,
  take known: Frozen<Strategy>,
) -> Frozen<Strategy>? {
  edit node = @nodes[@id_of(position, to_move)]
  if node.answer is none { node.refute(known) }
  node.answer
}

// The waiting player's strategies against some of the moves in a position that has been tried.
pub fn Explorer.refutations(self, position: Position, to_move: Player) -> [Frozen<Strategy>] {
  @nodes[@id_of(position, to_move)].refutations
}

// The likeliest move that isn't refuted, in a position that has been tried and isn't settled.
pub fn Explorer.best_move(edit self, position: Position, to_move: Player) -> Cell {
  id = @id_of(position, to_move)
  best = @estimate(id)
  @nodes[id].moves[best].cell
}

fn Explorer.id_of(self, position: Position, to_move: Player) -> NodeId {
  @ids.get(Key.of(position, to_move)) else panic("the position has been tried")
}

fn Explorer.add(
  edit self,
  position: Position,
  to_move: Player,
  key: Key,
  edit work: Work,
) -> NodeId {
  id = NodeId(@nodes.size)
  @nodes.push(@examine(position, to_move, edit work))
  @ids[key] = id
  _ = @review(id, to_move, edit work)
  id
}

fn Explorer.examine(self, position: Position, to_move: Player, edit work: Work) -> Node {
  spot_count = position.board.spot_count()
  work.spend(:survey_spot, spot_count, min(spot_count.ceil_div(64), widest_mask))
  work.spend(:survey_border, @map_size - spot_count, 0)
  threat = @probe(position, to_move.opponent(), moves_next: false, work: edit work)
  if threat is some(found) and found.weak.is_empty() { return Node { answer: found } }
  if strategies.of_cut(position, @attacker.opponent()) is some(cut) {
    return Node { answer: Frozen.of(cut) }
  }

  if @probe(position, to_move, moves_next: true, work: edit work) is some(attack) {
    return Node { answer: attack }
  }

  moves = rank_moves(position).map(cell => Edge { cell: u32(cell) })
  var node = Node { moves, is_quiet: threat is none }
  if threat is some(found) { node.refute(found) }
  node
}

fn Explorer.probe(
  self,
  position: Position,
  player: Player,
  moves_next: Bool,
  edit work: Work,
) -> Frozen<Strategy>? {
  limits = Limits { ..@limits, work: min(@limits.work, max(work.left, 0)) }
  in_time = moves_in_time(position, player, moves_next)
  attempt = strategies.of_probe(Probe { position, player, limits, in_time }, moves_next)
  work.deduct(attempt.spent)
  attempt.found
}

// Brings a node up to date with its children. Unless that settles it, returns which move to try.
fn Explorer.review(edit self, id: NodeId, to_move: Player, edit work: Work) -> Size? {
  while @nodes[id].answer is none {
    work.spend(:visit, @nodes[id].moves.size + 1, 4)
    (cell, answer) = @settled_move(id) else return @estimate(id)
    work.spend(:visit, @map_size, 0)
    if answer.player == to_move {
      @nodes[id] = Node { answer: Frozen.of(strategies.after(cell, answer)) }
    } else {
      @nodes[id].refute(answer)
    }
  }

  none
}

fn Explorer.settled_move(self, id: NodeId) -> (Cell, Frozen<Strategy>)? {
  for Edge { cell, child } in @nodes[id].moves {
    if child is some(next) and @nodes[next].answer is some(answer) { return (cell, answer) }
  }

  none
}

// Sums may count a position many times over, so they stop here.
const hopeless = 1 << 40

// The player needs just one move to succeed, and fails only when they all do.
//
// A move that leaves few defenses looks cheap to prove, and that steers the search well. But a
// player who's after a draw seldom threatens anything, so all their moves look alike. There, each
// quiet move makes the later ones look dearer, or they'd all be searched abreast. The weights were
// chosen by timing Hex and grids that are drawn.
fn Explorer.estimate(edit self, id: NodeId) -> Size {
  moves = @nodes[id].moves
  breadth = min(moves.size * moves.size, hopeless)
  var best: Size = 0, to_succeed = Int.max_value(), to_fail = breadth, quiet_count = 0
  for rank, edge in moves {
    var cost = 1 + rank * rank + quiet_count * breadth
    if edge.child is some(child) {
      cost = (1 + quiet_count) * @nodes[child].to_fail
      to_fail += @nodes[child].to_succeed
      quiet_count += Int(@expects_draws and @nodes[child].is_quiet)
    }

    if cost < to_succeed { (best, to_succeed) = (rank, cost) }
  }

  @nodes[id].to_succeed = min(to_succeed, hopeless)
  @nodes[id].to_fail = min(to_fail, hopeless)
  best
}

// Rules out all the moves that a strategy answers, and not just the one that it was found for.
fn Node.refute(edit self, take strategy: Frozen<Strategy>) {
  @moves.retain(edge => strategy.weak.has(edge.cell))
  @refutations.push(strategy)
  if @moves.is_empty() {
    self = Node { answer: combine(@refutations), refutations: @refutations }
  }
}

// Joins strategies that have no weak cell in common. It leaves out those that the others make
// needless, since a smaller carrier refutes more moves further up.
fn combine(all: [Frozen<Strategy>]) -> Frozen<Strategy> {
  // For each strategy, the cells that are weak in it and in all the later ones.
  var weak_from = all.map(strategy => strategy.weak)
  for at in reverse 1..all.size { weak_from[at - 1].retain_all(weak_from[at]) }

  var joined: Frozen<Strategy>? = none
  for at, strategy in all {
    if joined is some(earlier) and earlier.weak.is_empty() { break }
    if weak_from.get(at + 1) is some(later) {
      if not later.has_any(joined?.weak else later) { continue }
    }

    joined = if joined is some(earlier) {
      Frozen.of(strategies.either(earlier, strategy))
    } else {
      strategy
    }
  }

  joined else panic("the last strategy is never left out")
}
