// The check between the search, which isn't trusted, and the connections that callers get.
import ../game/board { Player, Spot }
import ../game/position { Position }
import ./connection { Connection, stands }
import ./link as links { Link }

// Each step makes one link. A series or a parallel names two earlier steps by their indexes.
pub type Step = touch(Spot, Spot) | series(Size, Size) | parallel(Size, Size)

// Returns the connection that the last step makes, or none if any step breaks a rule.
pub fn check(steps: [Step], position: Position, player: Player, ends: (Spot, Spot)) -> Connection? {
  claim if result is some(found) {
    identical(found.position, position) and found.player == player and found.ends() == ends
  }

  var made = List<Frozen<Link>>()
  for step in steps {
    // Each step builds only on links that are already known to stand.
    invariant every link in made { stands(link, position, player) }

    made.push(Frozen.of(try check_step(step, made, position, player)))
  }

  last = try made.pop()
  if (last.start, last.end) != ends { return none }
  if position.owner(last.start) != player or position.owner(last.end) != player { return none }
  connection.of_link(last, position, player)
}

fn check_step(step: Step, made: [Frozen<Link>], position: Position, player: Player) -> Link? {
  proved require every link in made { stands(link, position, player) }
  claim if result is some(link) { stands(link, position, player) }

  match step {
    :touch(start, end) => if start == end or position.board.touches(start, end) {
      links.touch(start, end)
    } else {
      none
    }
    :series(first, second) => {
      a = try made.get(first)
      b = try made.get(second)
      if not links.can_join_in_series(a, b) { return none }
      if position.owner(a.end) == player { return links.series(a, b) }
      if position.is_free(a.end) { links.threat(a, b) } else { none }
    }
    :parallel(first, second) => {
      a = try made.get(first)
      b = try made.get(second)
      if a.start == b.start and a.end == b.end { links.parallel(a, b) } else { none }
    }
  }
}
