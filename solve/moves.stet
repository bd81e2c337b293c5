// Follows a strategy through a game. What's left of it after each move is a strategy too.
part of strategy

// Places the opponent's stone, and returns the strategy that goes on from there.
pub fn answer(
  take strategy: Frozen<Strategy>,
  edit position: Position,
  intrusion: Cell,
) -> Frozen<Strategy> {
  proved require strategy.stands(position) and not position.can_join(strategy.player, 0)
  proved require position.is_free(intrusion) and not strategy.weak.has(intrusion)
  claim result.stands(position) and result.carries_on(old strategy)
  claim position.follows(old position, (old strategy).player.opponent(), intrusion)

  while strategy.rule is :either(a, b) {
    invariant strategy.stands(position) and strategy.carries_on(old strategy)
    invariant not strategy.weak.has(intrusion)

    strategy = if a.weak.has(intrusion) { b } else { a }
  }

  if strategy.rule is :connect(source) and strategy.carrier.has(intrusion) {
    return Frozen.of(answer_by(resume(source, position), edit position, intrusion))
  }

  place_on_free(edit position, strategy.player.opponent(), intrusion)
  strategy
}

fn answer_by(take connection: Connection, edit position: Position, intrusion: Cell) -> Strategy {
  proved require spans(connection, position, connection.player) and is_ahead(connection, false)
  proved require not position.can_join(connection.player, 0)
  proved require position.is_free(intrusion) and not connection.is_weak_at(intrusion)
  claim result.stands(position) and result.wins and result.player == (old connection).player
  claim position.follows(old position, result.player.opponent(), intrusion)
  claim never panics except ["deep recursion"]

  player = connection.player
  place_on_free(edit position, player.opponent(), intrusion)
  proof positions.one_move(old position, position, player.opponent(), intrusion)
  var reply = connection.answer(intrusion) catch _ { panic("the cell is free, and isn't weak") }
  if reply is none { reply = connection.advance() }

  proof connections.can_finish(connection)
  proof positions.same_stones(position, connection.position)
  key = reply else panic("the player hasn't joined yet")
  proof positions.one_move(position, connection.position, player, key)
  after(key, Frozen.of(connect(:kept(connection), connection, connection.position)))
}

// Places the player's next stone, and returns that move and the firm strategy that's left.
pub fn advance(
  take strategy: Frozen<Strategy>,
  edit position: Position,
) -> (Cell, Frozen<Strategy>) {
  proved require strategy.stands(position) and not position.can_join(strategy.player, 0)
  proved require not position.has_no_room()
  claim result.1.stands(position) and result.1.carries_on(old strategy)
  claim is_nothing(result.1.weak)
  claim position.follows(old position, (old strategy).player, result.0)

  player = strategy.player
  loop {
    invariant identical(position, old position)
    invariant strategy.stands(position) and strategy.carries_on(old strategy)

    match strategy.rule {
      :either(first, _) => strategy = first
      :after(key, rest) => if position.is_free(key) {
        place_on_free(edit position, player, key)
        return (key, rest)
      } else {
        strategy = rest
      }
      :connect(source) => {
        (move, rest) = advance_by(resume(source, position), edit position)
        return (move, Frozen.of(rest))
      }
      :cut => {
        move = position.free_cells().first() else panic("the board isn't full")
        place_on_free(edit position, player, move)
        return (move, strategy)
      }
    }
  }
}

fn advance_by(take connection: Connection, edit position: Position) -> (Cell, Strategy) {
  proved require spans(connection, position, connection.player) and is_ahead(connection, false)
  proved require not position.can_join(connection.player, 0)
  claim result.1.stands(position) and result.1.wins and is_nothing(result.1.weak)
  claim result.1.player == (old connection).player
  claim position.follows(old position, result.1.player, result.0)
  claim never panics except ["deep recursion"]

  advanced = connection.advance()
  proof connections.can_finish(connection)
  proof positions.same_stones(position, connection.position)
  move = advanced else panic("the player hasn't joined yet")
  position = copy connection.position
  proof positions.one_move(old position, position, connection.player, move)
  (move, connect(:kept(connection), connection, position))
}

// Finds a strategy's connection again, and brings it to the position that the game has reached.
fn resume(source: Source, position: Position) -> Connection {
  proved require source.connection() is some(found) and survives_in(found, position)

  moved_to(source.connection() else panic("a search repeats itself"), position)
}

// It's the same player's, and it still wins if the earlier one did.
pub spec fn Strategy.carries_on(self, earlier: Strategy) -> Bool {
  @player == earlier.player and (@wins or not earlier.wins)
}
