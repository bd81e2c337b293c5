// A position as one player's search sees it. Each group of their touching stones is one node, and
// so is each empty cell. The opponent's stones are left out.
import ../game/board { Player, Spot }
import ../game/position { Position }

// The groups are numbered first.
pub type Node = u32

pub type Graph {
  pub readonly position: Position,
  pub readonly player: Player,
  pub readonly group_count: Size = 0,

  // A guess at how long the search will take. Most links run through the groups that are away from
  // the shores, and each of those joins every two cells around it.
  pub readonly likely_work: F64 = 0.0,
  anchors: List<Spot> = [],  // The spot that stands for each node.
  node_of: List<Node?>,
  toward_anchor: List<Spot?>,  // For each stone but an anchor, the next stone on the way there.
}

pub fn Graph.new(position: Position, player: Player) -> Graph {
  spot_count = position.board.spot_count()
  var graph = Graph {
    position,
    player,
    node_of: List<Node?>.filled(spot_count, none),
    toward_anchor: List<Spot?>.filled(spot_count, none),
  }

  graph.anchors.reserve(spot_count)

  // Going backward makes each shore the anchor of its group.
  for spot in reverse 0..spot_count {
    if position.owner(spot) == player and graph.node_of[spot] is none { graph.add_group(spot) }
  }

  for cell in 0..position.board.cell_count {
    if position.is_free(cell) { graph.add_node(cell) }
  }

  graph
}

fn Graph.add_node(edit self, anchor: Spot) {
  @node_of[anchor] = Node(@anchors.size)
  @anchors.push(anchor)
}

fn Graph.add_group(edit self, anchor: Spot) {
  claim terminates

  @add_node(anchor)
  @group_count += 1
  var waiting = Deque<Spot>(), contacts = 0
  waiting.push_back(anchor)
  while waiting.pop_front() is some(stone) {
    decreases waiting.size + @node_of.count(node => node is none)

    spec work = waiting.size + @node_of.count(node => node is none)
    for next in @position.board.neighbors(stone) {
      invariant anchor < @node_of.size and @node_of[anchor] is not none
      invariant waiting.size + @node_of.count(node => node is none) <= work

      contacts += Int(@position.owner(next) is none)
      if @position.owner(next) != @player or @node_of[next] is not none { continue }
      @node_of[next] = @node_of[anchor]
      @toward_anchor[next] = stone
      waiting.push_back(next)
    }
  }

  if anchor < @position.board.cell_count { @likely_work += F64(contacts) * F64(contacts) }
}

pub fn Graph.node_count(self) -> Size { @anchors.size }

// The shores' groups come before the others. There are two of them, or one once they're joined.
pub fn Graph.shore_count(self) -> Size {
  (first, second) = @position.board.shores(@player)
  if @node_of[first] == @node_of[second] { 1 } else { 2 }
}

pub fn Graph.node_at(self, spot: Spot) -> Node? { @node_of[spot] }

// Returns each pair of nodes that touch, with the lower one first.
pub fn Graph.borders(self) -> List<(Node, Node)> {
  var found = List<(Node, Node)>(), at_groups = Set<(Node, Node)>()
  found.reserve(4 * @node_count())
  for spot, node in @node_of {
    low = node else continue
    for next in @position.board.neighbors(spot) {
      high = @node_of[next] else continue

      // Only a group can touch the same cell twice.
      if low < high and (low >= @group_count or at_groups.add((low, high))) {
        found.push((low, high))
      }
    }
  }

  found
}

// Returns the way from a spot to its node's anchor, with both ends.
pub fn Graph.path_to_anchor(self, spot: Spot) -> List<Spot> {
  claim terminates

  var path: List<Spot> = [spot]
  while @toward_anchor[path[path.size - 1]] is some(next) {
    decreases @toward_anchor.size - path.size

    if path.size >= @toward_anchor.size { panic("the way to an anchor has no loop") }
    path.push(next)
  }

  path
}

// Makes another of a group's stones its anchor, so that links to the group end there.
pub fn Graph.move_anchor(edit self, group: Node, stone: Spot) {
  path = @path_to_anchor(stone)
  for at in 1..path.size { @toward_anchor[path[at]] = path[at - 1] }
  @toward_anchor[stone] = none
  @anchors[group] = stone
}

// Returns the way between the anchors of two nodes that touch, with both ends.
pub fn Graph.path_across(self, start: Node, end: Node) -> List<Spot> {
  // Two groups never touch, so the higher node is an empty cell.
  cell = @anchors[max(start, end)]
  beside = @position.board.neighbors(cell).first_where(next => @node_of[next] == min(start, end))
  var path = @path_to_anchor(beside else panic("the nodes touch"))
  path.insert(0, cell)
  if start < end { path.reverse() }
  path
}
