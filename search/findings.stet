// What a search leaves behind: how each link was made, and the best one for each pair of nodes.
import ../game/board { Spot }
import ../links/derivation { Step }
import ./graph { Graph, Node }
import ./pair_index { PairIndex }

pub type LinkId = u32

// A series names its middle node, then the half at its lower end, then the half at its higher end.
pub type Origin = touch | series(Node, LinkId, LinkId) | parallel(LinkId, LinkId)

pub fn record(edit origins: List<Origin>, origin: Origin) -> LinkId {
  origins.push(origin)
  LinkId(origins.size - 1)
}

pub data Findings {
  origins: List<Origin>,
  pair_index: PairIndex,

  // For each pair, its smallest firm link, or else its threats in parallel.
  best: List<LinkId?>,
}

// Spells out the best link between two spots, a border at a time, for the check to follow.
pub fn Findings.steps(self, take graph: Graph, start: Spot, end: Spot) -> List<Step>? {
  (start_node, end_node) = (try graph.node_at(start), try graph.node_at(end))
  graph.move_anchor(start_node, start)
  graph.move_anchor(end_node, end)
  var writer = Writer { origins: @origins, graph }
  if start_node == end_node {
    _ = writer.add_path(graph.path_to_anchor(start))
  } else {
    link = try @best[try @pair_index.get(start_node, end_node)]
    _ = writer.add_link(link, start_node, end_node)
  }

  writer.steps
}

// Each of its methods returns the index of the step that completes what it added.
type Writer {
  origins: [Origin],
  graph: read Graph,
  steps: List<Step> = [],
  written: Map<(LinkId, Node), Size> = Map(),  // By link, and the end that it starts from.
}

fn Writer.add(edit self, step: Step) -> Size {
  @steps.push(step)
  @steps.size - 1
}

// Halving the path keeps a long chain of stones from making a deep proof.
fn Writer.add_path(edit self, path: [Spot]) -> Size {
  claim terminates

  if path.size <= 2 { return @add(:touch(path[0], path[path.size - 1])) }

  // allow(deep-input): each call has half of the path.
  first = @add_path(path[..path.size / 2 + 1])
  second = @add_path(path[path.size / 2..])
  @add(:series(first, second))
}

fn Writer.add_link(edit self, link: LinkId, start: Node, end: Node) -> Size {
  if @written.get((link, start)) is some(step) { return step }
  step = match @origins[link] {
    :touch => @add_path(@graph.path_across(start, end))
    :series(middle, low_half, high_half) => {
      (near, far) = if start < end { (low_half, high_half) } else { (high_half, low_half) }

      // allow(may-not-terminate): a link is made only from earlier ones.
      first = @add_link(near, start, middle)
      second = @add_link(far, middle, end)
      @add(:series(first, second))
    }
    :parallel(one, other) => {
      first = @add_link(one, start, end)
      second = @add_link(other, start, end)
      @add(:parallel(first, second))
    }
  }

  @written[(link, start)] = step
  step
}
