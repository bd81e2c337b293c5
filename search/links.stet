// Runs the search for one player, and passes what it finds through the check.
import ../game/board { Player }
import ../game/position { Position }
import ../links/connection { Connection }
import ../links/derivation
import ./findings { Findings }
import ./graph { Graph }
import ./limits { Limits }
import ./search

// All the links that were found for one player in one position.
pub type Links { graph: Graph, findings: Findings }

pub fn Links.find(position: Position, player: Player, limits: Limits = Limits {}) -> Links {
  claim result.is_for(position, player)

  graph = Graph.new(position, player)
  Links { findings: search.run(graph, limits, :all_groups), graph }
}

// Returns what `Links.find(position, player, limits).across()` would, sometimes sooner.
pub fn find_across(position: Position, player: Player, limits: Limits) -> Connection? {
  claim if result is some(found) {
    identical(found.position, position)
      and found.player == player
      and found.ends() == position.board.shores(player)
  }

  graph = Graph.new(position, player)
  Links { findings: search.run(graph, limits, :shores), graph }.across()
}

pub spec fn Links.is_for(self, position: Position, player: Player) -> Bool {
  identical(@graph.position, position) and @graph.player == player
}

// Returns the smallest firm connection that was found between two of the player's stones or shores.
// Failing that, it returns one that holds if the player moves first. It returns none if neither was
// found, or if an end isn't the player's.
pub fn Links.between(self, start: Int, end: Int) -> Connection? {
  claim if result is some(found) {
    @is_for(found.position, found.player) and found.ends() == (start, end)
  }

  (position, player) = (@graph.position, @graph.player)
  if position.owner(start) != player or position.owner(end) != player { return none }
  steps = try @findings.steps(@graph, start, end)
  derivation.check(steps, position, player, (start, end)) else panic("the search made a false link")
}

// The same, between the player's two shores.
pub fn Links.across(self) -> Connection? {
  (first, second) = @graph.position.board.shores(@graph.player)
  @between(first, second)
}
