// Runs the search for one player, and passes what it finds through the check.
import parallel
import ../game/board { Player, Spot }
import ../game/position { Position }
import ../links/connection { Connection }
import ../links/derivation
import ./findings { Findings }
import ./graph { Graph }
import ./limits { Limits }
import ./search
import ./work { Attempt }

// All the links that were found for one player in one position.
pub type Links { graph: Graph, findings: Findings }

pub fn Links.find(position: Position, player: Player, limits: Limits = Limits {}) -> Links {
  claim result.is_for(position, player)
  claim terminates

  graph = Graph.new(position, player)
  Links { findings: search.run(graph, limits, :all_groups), graph }
}

// Returns what `across` would for the player and for their opponent, but sooner. In a race,
// `in_time` has the most moves that each can take, and a link that fits is preferred to a firmer
// one.
pub fn find_both(
  position: Position,
  player: Player,
  limits: Limits,
  in_time: (Int?, Int?),
) -> (Connection?, Connection?) {
  claim if result.0 is some(found) { spans(found, position, player) }
  claim if result.1 is some(found) { spans(found, position, player.opponent()) }

  (own, other) = (Graph.new(position, player), Graph.new(position, player.opponent()))
  if not is_worth_two_cores(position.board.cell_count) {
    return (find_across(own, limits, in_time.0).found, find_across(other, limits, in_time.1).found)
  }

  // The longer search stays on this thread, so that nobody waits for the other thread to wake.
  if own.likely_work >= other.likely_work {
    return parallel.both_complete(
      () => find_across(own, limits, in_time.0).found,
      () => find_across(other, limits, in_time.1).found,
    )
  }

  (second, first) = parallel.both_complete(
    () => find_across(other, limits, in_time.1).found,
    () => find_across(own, limits, in_time.0).found,
  )
  (first, second)
}

// A tiny search is over before another core can help, and two huge ones at once would need twice
// the memory.
fn is_worth_two_cores(cell_count: Size) -> Bool { 25 < cell_count <= 1024 }

// Searches from shore to shore, and counts the work of both the search and the check.
fn find_across(take graph: Graph, limits: Limits, in_time: Int?) -> Attempt<Connection> {
  claim if result.found is some(found) { spans(found, old graph.position, old graph.player) }
  claim terminates

  findings = search.run(graph, limits, :shores(in_time))
  shores = graph.position.board.shores(graph.player)
  across = checked(findings, graph, shores)
  Attempt { found: take across.found, spent: findings.spent + across.spent }
}

// One search for a connection from shore to shore. It always ends the same way, so it can be kept
// in place of the connection, which is far larger.
pub data Probe { position: Position, player: Player, limits: Limits, in_time: Int? }

// Finds what `find_both` would for this player.
pub fn Probe.run(self) -> Attempt<Connection> {
  claim if result.found is some(found) { spans(found, @position, @player) }
  claim terminates

  find_across(Graph.new(@position, @player), @limits, @in_time)
}

// It's this player's connection from shore to shore, in this position.
pub spec fn spans(connection: Connection, position: Position, player: Player) -> Bool {
  identical(connection.position, position)
    and connection.player == player
    and connection.ends() == position.board.shores(player)
}

pub spec fn Links.is_for(self, position: Position, player: Player) -> Bool {
  identical(@graph.position, position) and @graph.player == player
}

// Returns the smallest firm connection that was found between two of the player's stones or shores.
// Failing that, it returns one that holds if the player moves first. It returns none if neither was
// found, if an end isn't the player's, or if the link would take too much work to check.
pub fn Links.between(self, start: Int, end: Int) -> Connection? {
  claim if result is some(found) {
    @is_for(found.position, found.player) and found.ends() == (start, end)
  }

  claim terminates

  (position, player) = (@graph.position, @graph.player)
  if position.owner(start) != player or position.owner(end) != player { return none }
  checked(@findings, @graph, (start, end)).found
}

// The same, between the player's two shores.
pub fn Links.across(self) -> Connection? {
  claim if result is some(found) {
    @is_for(found.position, found.player) and spans(found, found.position, found.player)
  }

  claim terminates

  (first, second) = @graph.position.board.shores(@graph.player)
  @between(first, second)
}

// Passes the best link between two of the player's spots through the check.
fn checked(findings: Findings, take graph: Graph, ends: (Spot, Spot)) -> Attempt<Connection> {
  spelled = findings.steps(edit graph, ends.0, ends.1)
  found = spelled.found.map(steps => {
    derivation.check(steps, graph.position, graph.player, ends)
      else panic("the search made a false link")
  })

  Attempt { found, spent: spelled.spent }
}
