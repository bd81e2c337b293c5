// A link that's tied to a position, and follows the game from there.
import ../game/board { Cell, Player, Spot, is_path }
import ../game/position { IllegalMove, Position, Way, is_way, place_on_free }
import ./link as links { Link, is_on }
import ./trail { Trail }

part joining, loops

// The opponent played on a weak cell.
pub data NoReply { cell: Int }

NoReply is Shown {
  fn text(self) -> Text { "the connection has no reply to cell {@cell}" }
}

// A proven way for a player to join two of their stones or shores. It has its own copy of the
// position, so tell it of every move, by `answer`, `advance` or `play`.
pub type Connection {
  pub readonly position: Position,
  pub readonly player: Player,
  link: Frozen<Link>,

  // How long the link was when it was found, or last straightened. A join keeps the greater one,
  // and loops.stet uses it to decide when to straighten again.
  plain_length: Size,
  trail: Trail? = none,  // The route as the last advance left it.
}
  claim if @trail is some(kept) { is_on(kept.link, @position.board) }
  claim stands(@link, @position, @player)
  claim @position.owner(@link.start) == @player and @position.owner(@link.end) == @player

// The player has the stones that the link relies on, and the opponent has none in its carrier.
pub spec fn stands(link: Link, position: Position, player: Player) -> Bool {
  is_on(link, position.board)
    and (every spot: Int {
      if link.needs_stone(spot) { position.owner(spot) == player }
    })
    and every cell: Int {
      if link.carrier.has(cell) { position.is_free(cell) or position.owner(cell) == player }
    }
}

pub fn of_link(take link: Frozen<Link>, take position: Position, player: Player) -> Connection {
  proved require stands(link, position, player)
  proved require position.owner(link.start) == player and position.owner(link.end) == player

  Connection { position, player, plain_length: link.length, link }
}

// The most stones that the player may need to finish it, by making the supplied moves against any
// defense. That holds on a map that isn't flat, where `advance` keeps to it.
pub fn move_count(connection: Connection) -> Size { connection.link.moves }

// The player still has their stones in that position, and the opponent has none in the carrier.
pub spec fn survives_in(connection: Connection, position: Position) -> Bool {
  identical(connection.position.board, position.board) and every spot: Int {
    (if connection.position.owner(spot) == connection.player {
      position.owner(spot) == connection.player
    })
      and if connection.relies_on(spot) {
        position.is_free(spot) or position.owner(spot) == connection.player
      }
  }
}

// The same connection, in another position.
pub fn moved_to(connection: Connection, take position: Position) -> Connection {
  proved require survives_in(connection, position)

  Connection { player, link, plain_length, .. } = connection
  Connection { position, player, link, plain_length }
}

pub fn Connection.ends(self) -> (Spot, Spot) { (@link.start, @link.end) }

// The empty cells that it relies on.
pub fn Connection.carrier(self) -> List<Cell> {
  claim every cell: Cell { result.has(cell) == @relies_on(cell) }
  claim result.size == @carrier_size()

  cells = @link.carrier.list().filter(cell => @position.is_free(cell))
  proof counts_each_once(self, cells)
  cells
}

proof fn counts_each_once(connection: Connection, cells: [Cell]) {
  require cells.strictly_sorted((a, b) => a < b)
  require every cell: Cell { cells.has(cell) == connection.relies_on(cell) }
  claim cells.size == connection.carrier_size()

  all = range_list(0, connection.position.board.cell_count)
  listed = all.filter(cell => connection.relies_on(cell))

  // Two rising lists with the same members are the same list.
  prove listed.strictly_sorted((a, b) => a < b)
  prove every cell in cells { cell < all.size and all[cell] == cell and listed.has(cell) }
  prove every cell in listed { cells.has(cell) }
  same_members_sorted(cells, listed, (a, b) => a < b)
}

pub spec fn Connection.relies_on(self, cell: Int) -> Bool {
  @link.carrier.has(cell) and @position.is_free(cell)
}

pub spec fn Connection.carrier_size(self) -> Int {
  range_list(0, @position.board.cell_count).count(cell => @relies_on(cell))
}

// The cells where it has no reply to an intrusion.
pub fn Connection.weak_cells(self) -> List<Cell> {
  claim every cell: Cell { result.has(cell) == @is_weak_at(cell) }

  @link.weak.list().filter(cell => @position.is_free(cell))
}

pub spec fn Connection.is_weak_at(self, cell: Int) -> Bool {
  @link.weak.has(cell) and @position.is_free(cell)
}

pub spec fn Connection.has_every_reply(self) -> Bool {
  every cell: Int { not @is_weak_at(cell) }
}

// A firm connection survives even if the opponent moves first.
pub fn Connection.is_firm(self) -> Bool {
  claim result == @has_every_reply()

  @weak_cells().is_empty()
}

// Places the opponent's stone and then the reply, which it returns. If it returns none, no reply is
// needed, and the player may move anywhere.
pub fn Connection.answer(edit self, intrusion: Int) -> Cell? fails IllegalMove | NoReply {
  claim fails == (not (old @position).is_free(intrusion) or (old self).is_weak_at(intrusion))
  claim if fails { identical(self, old self) } else { @has_every_reply() }
  claim @continues(old self)
  claim if succeeds and result is some(reply) {
    (old @position).is_free(reply) and reply != intrusion
  }

  // The carrier never grows, and each reply fills one of its cells.
  claim @carrier_size() <= (old self).carrier_size()
  claim if succeeds and result is not none { @carrier_size() < (old self).carrier_size() }
  claim if succeeds {
    move_count(self) + Int(result is not none) <= move_count(old self)
  }

  claim if succeeds {
    every spot: Int {
      if spot == intrusion {
        @position.owner(spot) == @player.opponent()
      } else {
        @has_only_played(result, old self, spot)
      }
    }
  }

  if @position.is_free(intrusion) and @link.weak.has(intrusion) { fail NoReply { cell: intrusion } }
  @position.place(@player.opponent(), intrusion)
  after = links.answer(@link, intrusion)
  @link = after.link
  play_if_free(edit @position, @player, try after.reply)
}

// Plays a move that makes the connection firm, or if it already is, one that builds its chain.
// Returns that move, or none once its route is complete. It keeps to that route even if other
// stones have already joined the ends. In a race, it gives up other branches as it goes.
pub fn Connection.advance(edit self) -> Cell? {
  claim @has_every_reply() and @continues(old self)
  claim if result is some(move) { (old @position).is_free(move) } else { @is_complete() }
  claim every spot: Int { @has_only_played(result, old self, spot) }
  claim @carrier_size() <= (old self).carrier_size()
  claim if result is not none { @carrier_size() < (old self).carrier_size() }
  claim if not @position.board.is_flat {
    move_count(self) + Int(result is not none) <= move_count(old self)
  }

  secured = links.secure(@link)
  @link = secured.link
  if secured.reply is some(key) and @position.is_free(key) {
    return play_if_free(edit @position, @player, key)
  }

  // A stone that's placed in just one branch would be wasted if a reply later took another.
  while not @position.board.is_flat and @link.moves > 0 {
    invariant links.is_subset(@link.carrier, (old @link).carrier)
    decreases @link.moves

    shortened = links.shorten(@link)
    @link = shortened.link
    if shortened.reply is some(key) and @position.is_free(key) {
      return play_if_free(edit @position, @player, key)
    }
  }

  cell = try @next_empty_cell()
  play_if_free(edit @position, @player, cell)
}

// The first empty cell on its route, which is only worked out afresh if the trail can't tell.
fn Connection.next_empty_cell(edit self) -> Cell? {
  claim identical(@link, old @link) and identical(@position, old @position)
  claim @player == old @player
  claim if result is some(cell) { @relies_on(cell) } else { @is_complete() }

  if edit @trail is some(kept) and kept.next_empty_cell(@link, @position) is some(cell) {
    return cell
  }

  @trail = none
  route = @route()
  cell = route[try route.find_where(spot => @position.is_free(spot))]
  @trail = Trail.new(@link, route)
  cell
}

// Places a stone of the player's own choosing, which never harms the connection.
pub fn Connection.play(edit self, cell: Int) fails IllegalMove {
  claim fails == not (old @position).is_free(cell)
  claim if fails { identical(self, old self) }
  claim @continues(old self)
  claim if (old self).has_every_reply() { @has_every_reply() }
  claim move_count(self) <= move_count(old self)
  claim if succeeds {
    every spot: Int { @has_only_played(Cell.of(cell), old self, spot) }
  }

  @position.place(@player, cell)
  secured = links.secure(@link)
  if secured.reply is some(key) and key == cell { @link = secured.link }
}

// One of the chains that it could become, from end to end.
pub fn Connection.route(self) -> List<Spot> {
  claim is_path(result, @link.start, @link.end, @position.board)
  claim every spot in result { @position.is_free(spot) or @position.owner(spot) == @player }

  links.route(@link, proof_only(@position.board.value))
}

// A chain of the player's own stones joins the two ends.
pub spec fn Connection.is_complete(self) -> Bool {
  any chain: List<Spot> {
    is_path(chain, @link.start, @link.end, @position.board)
      and every spot in chain { @position.owner(spot) == @player }
  }
}

// A connection from shore to shore needs no more stones than its carrier has cells.
pub proof fn can_finish(connection: Connection) {
  spec position = connection.position
  spec player = connection.player

  require connection.ends() == position.board.shores(player)

  claim position.can_join(player, connection.carrier_size())
  claim if connection.is_complete() or move_count(connection) == 0 { position.can_join(player, 0) }

  links.walk_is_a_path(connection.link, position.board)
  stones = range_list(0, position.board.cell_count).filter(cell => connection.relies_on(cell))
  prove is_way(
    position,
    player,
    Way { spots: links.walk(connection.link), stones },
    connection.link.end,
  )
  prove every chain: List<Spot> {
    if is_path(chain, connection.link.start, connection.link.end, position.board)
        and every spot in chain { position.owner(spot) == player } {
      is_way(position, player, Way { spots: chain, stones: [] }, connection.link.end)
    }
  }
}

// It's still the same player's connection, between the same ends on the same board.
pub spec fn Connection.continues(self, earlier: Connection) -> Bool {
  @player == earlier.player
    and @ends() == earlier.ends()
    and identical(@position.board, earlier.position.board)
}

// The spot is the player's if the move was made there, and is otherwise unchanged.
pub spec fn Connection.has_only_played(self, move: Cell?, earlier: Connection, spot: Int) -> Bool {
  if move is some(cell) and cell == spot {
    @position.owner(spot) == @player
  } else {
    @position.owner(spot) == earlier.position.owner(spot)
  }
}

// A reply isn't free if the player has already played there by choice.
fn play_if_free(edit position: Position, player: Player, cell: Cell) -> Cell? {
  if not position.is_free(cell) { return none }
  place_on_free(edit position, player, cell)
  cell
}
