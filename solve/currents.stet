// Guesses which moves are best. Each player's side of the map is taken as a circuit between their
// shores, in which their stones are wires and empty cells are resistors. A cell that carries much
// of both players' current both builds and blocks.
import ../game/board { Cell, Player }
import ../game/position { Position }
import ../search/graph { Graph }

// This many passes settle a board of Hex well enough, and keep the time in step with any map.
const passes = 12

// Each pass goes this much further than it has to, which gets there in fewer of them.
const overshoot = 1.5

// Returns the empty cells, the likeliest first.
pub fn rank_moves(position: Position) -> List<Cell> {
  claim every cell in result { position.is_free(cell) }

  var scores = List.filled(position.board.cell_count, 0.0), cells = position.free_cells()
  for player in Player.all {
    add_currents(Graph.new(position, player), cells, edit scores)
  }

  cells.sort_by(cell => -scores[cell])
  cells
}

// Adds each cell's share of the player's current to its score.
fn add_currents(graph: Graph, cells: [Cell], edit scores: [F64]) {
  if graph.shore_count() == 1 { return }
  wires = wires_of(graph)
  var volts = List.filled(graph.node_count(), 0.0)
  (volts[0], volts[1]) = (1.0, -1.0)
  for _ in 0..passes {
    for node in 2..volts.size {
      var pull = 0.0, total = 0.0
      for (other, conductance) in wires[node] {
        pull += conductance * volts[other]
        total += conductance
      }

      if total > 0.0 { volts[node] += overshoot * (pull / total - volts[node]) }
    }
  }

  total = current_at(0, wires, volts) + current_at(1, wires, volts)
  if total == 0.0 { return }
  for at, cell in cells {
    scores[cell] += current_at(graph.group_count + at, wires, volts) / total
  }
}

fn wires_of(graph: Graph) -> List<List<(u32, F64)>> {
  var wires = List.filled(graph.node_count(), List<(u32, F64)>())
  for (low, high) in graph.borders() {
    conductance = if low < graph.group_count { 2.0 } else { 1.0 }
    wires[low].push((high, conductance))
    wires[high].push((low, conductance))
  }

  wires
}

fn current_at(node: Size, wires: [List<(u32, F64)>], volts: [F64]) -> F64 {
  var current = 0.0
  for (other, conductance) in wires[node] {
    current += conductance * (volts[other] - volts[node]).abs()
  }

  current
}
