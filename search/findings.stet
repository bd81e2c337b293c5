// What a search leaves behind: how each link was made, and the best one for each pair of groups.
import ../game/board { Spot }
import ../links/derivation { Step }
import ./graph { Graph, Node }
import ./lineage { BundleId, Lineage, Origin, Series, Spoke, reversed }
import ./work { Attempt, Chore, Work }

pub data Findings {
  lineage: Lineage,

  // For each pair of groups, lower first, its smallest firm link, or else its threats in parallel.
  best: Map<(Node, Node), Origin>,

  allowance: Size,  // The work that each question may spend.
  spent: Int = 0,   // The work that the search spent.
}

// A proof may pass along a chain of stones many times, and each of its steps holds a set as wide as
// the map. So its check is charged too, beyond this many steps for each spot.
const free_steps = 16

type OutOfWork {}

// Spells out the best link between two spots, a border at a time, for the check to follow.
// It finds nothing if there's no link, or if the check would take too much work. The two spots
// become the anchors of their groups.
pub fn Findings.steps(self, edit graph: Graph, start: Spot, end: Spot) -> Attempt<List<Step>> {
  start_node = graph.node_at(start) else panic("an end isn't the opponent's")
  end_node = graph.node_at(end) else panic("an end isn't the opponent's")
  graph.move_anchor(start_node, start)
  graph.move_anchor(end_node, end)

  // A finished chain passes each spot only once, so it's never refused.
  for_map = free_steps * Chore.step.base * graph.position.board.spot_count()
  allowed = if start_node == end_node { Int.max_value() } else { @allowance + for_map }
  var writer = Writer { lineage: @lineage, graph, work: Work.new(allowed) }
  if start_node == end_node {
    _ = writer.add_path(graph.path_to_anchor(start)) catch OutOfWork(_) { panic("it has no limit") }
  } else {
    origin = @best.get((min(start_node, end_node), max(start_node, end_node)))
      else return Attempt { found: none, spent: 0 }
    usable = @lineage.origins.size
    _ = writer.add_link(origin, start_node, end_node, usable) catch OutOfWork(_) {
      return Attempt { found: none, spent: allowed }
    }
  }

  Attempt { found: take writer.steps, spent: allowed - writer.work.left }
}

// Each of its methods returns the index of the step that completes what it added.
type Writer {
  lineage: read Lineage,
  graph: read Graph,
  work: Work,
  steps: List<Step> = [],
  written: Map<Spoke, Size> = Map(),
}

// A step with no carrier has no words.
fn Writer.add(edit self, step: Step, words: Size) -> Size {
  @work.spend(:step, 1, words)
  if @work.is_spent() { fail OutOfWork {} }
  @steps.push(step)
  @steps.size - 1
}

fn Writer.add_touch(edit self, start: Spot, end: Spot) -> Size {
  board = @graph.position.board
  @work.spend(:compare, board.neighbors(start).size + board.neighbors(end).size, 0)
  @add(:touch(start, end), words: 0)
}

fn Writer.carrier_words(self) -> Size { @graph.position.board.cell_count.ceil_div(64) }

// Halving the path keeps a long chain of stones from making a deep proof.
fn Writer.add_path(edit self, path: [Spot]) -> Size {
  claim terminates

  if path.size <= 2 { return @add_touch(path[0], path[path.size - 1]) }

  // allow(deep-input): each call has half of the path.
  first = @add_path(path[..path.size / 2 + 1])
  second = @add_path(path[path.size / 2..])
  @add(:series(first, second), words: 0)
}

// The link may only be made from the first `usable` firm links.
fn Writer.add_link(edit self, origin: Origin, start: Node, end: Node, usable: Size) -> Size {
  decreases (usable, 3, 0)

  match origin {
    :touch => @add_path(@graph.path_across(start, end))
    // allow(deep-input): links only nest a few times for each bit of their masks.
    :series(series) => @add_series(series, start, usable)
    :parallel(bundle) => @add_bundle(bundle, start, usable)
  }
}

fn Writer.add_spoke(edit self, spoke: Spoke, usable: Size) -> Size {
  decreases (usable, 0, 0)

  if spoke / 2 >= usable { panic("a link is made only from earlier ones") }
  if @written.get(spoke) is some(step) { return step }
  (start, end) = (@lineage.far_ends[reversed(spoke)], @lineage.far_ends[spoke])
  step = @add_link(@lineage.origins[spoke / 2], start, end, usable: spoke / 2)
  @written[spoke] = step
  step
}

fn Writer.add_series(edit self, series: Series, start: Node, usable: Size) -> Size {
  decreases (usable, 1, 0)

  Series { first, second } = series
  (back, onward) = if @lineage.far_ends[first] == start { (first, second) } else { (second, first) }
  near = @add_spoke(reversed(back), usable)
  far = @add_spoke(onward, usable)
  @add(:series(near, far), @carrier_words())
}

fn Writer.add_bundle(edit self, id: BundleId, start: Node, usable: Size) -> Size {
  decreases (usable, 2, id)

  bundle = @lineage.bundles[id]
  earlier = bundle.earlier else return @add_series(bundle.threat, start, usable)
  if earlier >= id { panic("a bundle is made only from an earlier one") }
  first = @add_bundle(earlier, start, usable)
  second = @add_series(bundle.threat, start, usable)
  @add(:parallel(first, second), @carrier_words())
}
