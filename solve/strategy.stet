// Strategies, and the only ways to make one. The fields can't be set from outside, so every
// Strategy is a proof, whatever the search that asked for it has got wrong.
import bitset { BitSet }
import ../analysis { Analysis, finishes_first, is_ahead }
import ../game/board { Board, Cell, Player }
import ../game/position as positions { Position, place_on_free }
import ../links/connection as connections { Connection, move_count, moved_to, survives_in }
import ../links/link { is_nothing, is_subset }
import ../search/links { Probe, spans }
import ../search/work { Attempt }
import ./zone

part moves

// Where a strategy gets its connection. A large one ends in too many for them all to be kept, so
// each is searched for again if a game reaches it.
type Source = kept(Connection) | probed(Probe) | advanced(Probe)

fn Source.connection(self) -> Connection? {
  match self {
    :kept(connection) => connection
    :probed(probe) => probe.run().found
    :advanced(probe) => after_advance(try probe.run().found).1
  }
}

type Rule =
  | cut                            // The opponent has no way across.
  | connect(Frozen<Source>)        // A connection gets across first.
  | after(Cell, Frozen<Strategy>)  // One move, the key, leads to a firm strategy.
  | either(Frozen<Strategy>, Frozen<Strategy>)

// A way for a player to keep their opponent from joining first, and if `wins`, to join first
// themselves. It works wherever they have its `stones` and the opponent has none of its `carrier`,
// if it's their move, or if the opponent's move isn't in `weak`. One with no weak cells is firm.
pub type Strategy {
  pub readonly board: Frozen<Board>,
  pub readonly player: Player,
  pub readonly wins: Bool,
  pub readonly stones: BitSet,
  pub readonly carrier: BitSet,
  pub readonly weak: BitSet,
  rule: Rule,
}
  claim is_subset(@weak, @carrier)
  claim every position: Position {
    if @is_untouched(position) { is_safe(position, @player, @wins) }
  }
  claim match @rule {
    :cut => not @wins and is_nothing(@carrier)
    :connect(source) => source.connection() is some(connection) and @rests_on(connection)
    :after(key, rest) => {
      @includes(rest)
        and is_nothing(rest.weak)
        and @carrier.has(key)
        and is_subset(@carrier, @weak)
        and every cell: Int {
          if rest.stones.has(cell) { @stones.has(cell) or cell == key }
        }
    }
    :either(a, b) => {
      @includes(a)
        and @includes(b)
        and is_subset(a.stones, @stones)
        and is_subset(b.stones, @stones)
        and every cell: Int { @weak.has(cell) == (a.weak.has(cell) and b.weak.has(cell)) }
    }
  }

pub spec fn Strategy.stands(self, position: Position) -> Bool {
  identical(@board, position.board) and every cell: Int {
    (if @stones.has(cell) { position.owner(cell) == @player })
      and if @carrier.has(cell) { position.is_open(@player, cell) }
  }
}

// It would stand if the player had this cell too.
pub spec fn Strategy.stands_with(self, position: Position, extra: Int) -> Bool {
  identical(@board, position.board) and every cell: Int {
    (if @stones.has(cell) { position.owner(cell) == @player or cell == extra })
      and if @carrier.has(cell) { position.is_open(@player, cell) }
  }
}

// It would stand, but some of its stones may be still to play.
spec fn Strategy.is_untouched(self, position: Position) -> Bool {
  identical(@board, position.board) and every cell: Int {
    if @stones.has(cell) or @carrier.has(cell) { position.is_open(@player, cell) }
  }
}

// The opponent hasn't joined their shores, and a player who's to win has by the time that the board
// is full.
pub spec fn is_safe(position: Position, player: Player, wins: Bool) -> Bool {
  not position.can_join(player.opponent(), 0)
    and if wins and position.has_no_room() { position.can_join(player, 0) }
}

spec fn Strategy.includes(self, part: Strategy) -> Bool {
  identical(part.board, @board)
    and part.player == @player
    and (part.wins or not @wins)
    and is_subset(part.carrier, @carrier)
}

spec fn Strategy.rests_on(self, connection: Connection) -> Bool {
  connection.player == @player
    and connection.ends() == @board.shores(@player)
    and (every cell: Int {
      if connection.is_weak_at(cell) { @weak.has(cell) }
    })
    and every position: Position {
      if @stands(position) { outruns_in(connection, position) }
    }
}

// The connection would get across first in that position, even with the opponent to move.
spec fn outruns_in(connection: Connection, position: Position) -> Bool {
  survives_in(connection, position)
    and (position.board.is_flat
      or not position.can_join(connection.player.opponent(), move_count(connection)))
}

// Says whether the player can follow it from this position, when it's their move.
pub fn Strategy.stands_in(self, position: Position) -> Bool {
  claim if result { @stands(position) }

  @board == position.board
    and @stones.list().all(cell => position.owner(cell) == @player)
    and @carrier.list().all(cell => position.is_free(cell) or position.owner(cell) == @player)
}

// Returns a strategy if the player's opponent has no way left to join.
pub fn of_cut(position: Position, player: Player) -> Strategy? {
  worst = zone.concede(position, player.opponent(), BitSet())
  if worst.has_joined(player.opponent()) { return none }
  prove every other: Position {
    if has_no_more(worst, other, player) { is_safe(other, player, wins: false) }
  } by {
    positions.no_worse(other, worst, player.opponent(), 0)
  }

  (board, stones, none_at_all) = (position.board, stones_of(worst, player), BitSet())
  Strategy {
    board,
    player,
    wins: false,
    stones,
    carrier: none_at_all,
    weak: none_at_all,
    rule: :cut,
  }
}

// The winning strategy that the analysis found for the player to move, if any.
pub fn of_attack(analysis: Analysis) -> Frozen<Strategy>? {
  of_connection(try analysis.attack, moves_next: true)
}

// The same for their opponent, whose strategy may have weak cells.
pub fn of_threat(analysis: Analysis) -> Frozen<Strategy>? {
  of_connection(try analysis.threat, moves_next: false)
}

fn of_connection(connection: Connection, moves_next: Bool) -> Frozen<Strategy>? {
  require connection.ends() == connection.position.board.shores(connection.player)

  of_source(:kept(connection), connection, moves_next)
}

// The same, for the connection that a probe finds.
pub fn of_probe(take probe: Probe, moves_next: Bool) -> Attempt<Frozen<Strategy>> {
  Attempt { found, spent } = probe.run()
  connection = found else return Attempt { found: none, spent }
  Attempt { found: of_source(:probed(probe), connection, moves_next), spent }
}

// Returns the winning strategy that a connection gives, or none if it could lose a race. One that's
// for a player who `moves_next` is either firm, or a key and then a firm strategy.
fn of_source(take source: Source, connection: Connection, moves_next: Bool) -> Frozen<Strategy>? {
  proved require identical(source.connection(), connection)
  proved require connection.ends() == connection.position.board.shores(connection.player)

  claim if result is some(found) { found.player == connection.player and found.wins }
  claim if not moves_next and is_ahead(connection, moves_next: false) {
    result is some(found)
      and every cell: Int { found.weak.has(cell) == connection.is_weak_at(cell) }
  }

  can_wait = not moves_next or connection.is_firm()
  if can_wait and finishes_first(connection, moves_next: false) {
    return Frozen.of(narrowly(source, connection))
  }

  (key, rest) = after_advance(connection)
  if not finishes_first(rest, moves_next: false) { return none }
  rest_source: Source = if source is :probed(probe) { :advanced(probe) } else { :kept(rest) }
  Frozen.of(after(try key, Frozen.of(narrowly(rest_source, rest))))
}

fn after_advance(take connection: Connection) -> (Cell?, Connection) {
  key = connection.advance()
  (key, connection)
}

// The strategy relies on just the connection's carrier, and in a race, on enough other cells to
// keep the opponent behind.
fn narrowly(take source: Source, connection: Connection) -> Strategy {
  proved require identical(source.connection(), connection)
  proved require connection.ends() == connection.position.board.shores(connection.player)

  (position, opponent) = (connection.position, connection.player.opponent())
  var kept = BitSet.of(connection.carrier())
  if not position.board.is_flat {
    kept.add_all(BitSet.of(zone.barriers(position, opponent, move_count(connection) + 1)))
  }

  worst = zone.concede(position, opponent, kept)
  if not finishes_first(moved_to(connection, worst), moves_next: false) {
    panic("the barriers keep the opponent behind")
  }

  connect(source, connection, worst)
}

// The strategy works in any position that's at least as good for its player as `worst`.
fn connect(take source: Source, connection: Connection, worst: Position) -> Strategy {
  proved require identical(source.connection(), connection) and outruns_in(connection, worst)
  proved require connection.ends() == worst.board.shores(connection.player)
  proved require every cell: Int {
    if connection.relies_on(cell) { worst.is_free(cell) }
  }

  (player, stones) = (connection.player, stones_of(worst, connection.player))
  carrier = BitSet.of(worst.free_cells())
  weak = BitSet.of(connection.weak_cells())
  prove every position: Position {
    if has_no_more(worst, position, player) { holds_up(connection, worst, position) }
  } by {
    no_worse(connection, worst, position)
  }

  Strategy {
    board: worst.board,
    player,
    wins: true,
    stones,
    carrier,
    weak,
    rule: :connect(Frozen.of(source)),
  }
}

// The opponent has no stone in the position that they don't have in `worst`.
spec fn has_no_more(worst: Position, position: Position, player: Player) -> Bool {
  identical(worst.board, position.board) and every spot: Int {
    if worst.is_open(player, spot) { position.is_open(player, spot) }
  }
}

spec fn holds_up(connection: Connection, worst: Position, position: Position) -> Bool {
  player = connection.player
  is_safe(position, player, wins: true)
    and if (every spot: Int {
      if worst.owner(spot) == player { position.owner(spot) == player }
    }) {
      outruns_in(connection, position)
    }
}

proof fn no_worse(connection: Connection, worst: Position, position: Position) {
  spec player = connection.player

  require outruns_in(connection, worst) and connection.ends() == worst.board.shores(player)
  require has_no_more(worst, position, player)

  claim holds_up(connection, worst, position)

  moved = moved_to(connection, worst)
  connections.can_finish(moved)
  positions.only_one_joins(worst, player, moved.carrier_size())
  positions.no_worse(position, worst, player.opponent(), move_count(connection))
  if position.has_no_room() {
    positions.no_worse(worst, position, player, moved.carrier_size())
  }
}

fn stones_of(position: Position, player: Player) -> BitSet {
  claim every spot: Int { result.has(spot) == (position.owner(spot) == player) }

  var stones = BitSet()
  for spot in 0..position.board.spot_count() {
    if position.owner(spot) == player { stones.add(spot) }
  }

  stones
}

// Plays the key, and then follows a firm strategy.
pub fn after(key: Cell, take rest: Frozen<Strategy>) -> Strategy {
  require rest.weak.is_empty()

  var stones = copy rest.stones, carrier = copy rest.carrier
  stones.remove(key)
  carrier.add(key)
  (board, player, wins) = (rest.board, rest.player, rest.wins)
  Strategy { board, player, wins, stones, carrier, weak: carrier, rule: :after(key, rest) }
}

// What's left of a strategy once its key has been played, if it starts with one.
pub fn past_key(strategy: Frozen<Strategy>) -> Frozen<Strategy> {
  if strategy.rule is :after(_, rest) { rest } else { strategy }
}

// Follows whichever of two strategies the opponent's move leaves standing.
pub fn either(take a: Frozen<Strategy>, take b: Frozen<Strategy>) -> Strategy {
  require a.board == b.board and a.player == b.player

  var stones = copy a.stones, carrier = copy a.carrier, weak = copy a.weak
  stones.add_all(b.stones)
  carrier.add_all(b.carrier)
  weak.retain_all(b.weak)
  (board, player, wins) = (a.board, a.player, a.wins and b.wins)
  Strategy { board, player, wins, stones, carrier, weak, rule: :either(a, b) }
}
