// Times solves and gradings of Hex, and panics if one is wrong, or takes too long or too much
// memory.
import random
import tasks
import uncut { Analysis, Board, Cell, Limits, Plan, Position, Solution, grade_moves }
import ../test/answers { cells_graded, with_stone }
import ../test/samples { with_stones }

const plenty = Limits { work: 1_000_000_000_000 }
const long_lists = Limits { firm_links: 1_000_000, threats: 1_000_000, branches: 64 }

fn main() {
  // With the default work, these should take under 5 s. They get twice that, in case the machine is
  // slow.
  for side in [7, 9, 13, 19] {
    empty = Position.new(Board.hex(side, side))
    solution = timed("solve {side} by {side}", 10s, () => Solution.of(empty, :black))
    if solution.move is none or solution.outcome == :win(:white) { panic("Black has a move") }
    if side == 19 and solution.outcome != :unknown { panic("it's far too large") }
    _ = timed("grade {side} by {side}", 10s, () => grade_moves(empty, :black))
  }

  game = with_stones(Board.hex(9, 9), [32, 39, 48, 53, 56, 64], [31, 40, 41, 55, 57, 65])
  for limits in [Limits {}, long_lists] {
    moves = timed("grade a game", 10s, () => grade_moves(game, :black, limits))
    if not cells_graded(moves, :win).has(29) or not cells_graded(moves, :win).has(30) {
      panic("two moves win")
    }

    if cells_graded(moves, :unknown).any(cell => is_easy(game, cell)) {
      panic("easy moves are graded")
    }
  }

  seven = Position.new(Board.hex(7, 7))
  solved = timed("settle 7 by 7", 60s, () => Solution.of(seven, :black, plenty))
  plan = solved.plan(:black) else panic("the first player wins")
  for seed in 0..2_000 { play_out(copy plan, seed) }

  six = Position.new(Board.hex(6, 6))
  openings = timed("settle each opening of 6 by 6", 120s, () => grade_moves(six, :black, plenty))
  if cells_graded(openings, :win) != [5] + List<Cell>.filled_by(22, at => 7 + at) + [30]
      or cells_graded(openings, :loss).size != 12 {
    panic("the openings are the known ones")
  }
}

fn timed<T: Owned + Copy>(name: Str, allowed: Duration, call: fn() -> T) -> T {
  start = Clock.monotonic()
  answer = tasks.isolated(limits: tasks.Limits { cpu: :total(allowed), memory: 1 << 29 }, call)
  Console.print("{name}: {Clock.monotonic() - start}")
  answer
}

// The analysis of the next position settles it.
fn is_easy(position: Position, cell: Cell) -> Bool {
  Analysis.of(with_stone(position, :black, cell), :white).winner is not none
}

// White mostly takes the cell that Black would have played next.
fn play_out(take plan: Plan, seed: Int) {
  var rng = random.new(seed)
  _ = plan.play()
  while not plan.is_over() {
    var cell = rng.choice(plan.position.free_cells()) else panic("it isn't full"), peek = copy plan
    peek.tell(cell)
    if rng.chance(0.8) { cell = peek.play() }
    plan.tell(cell)
    _ = plan.play()
  }

  if not plan.position.has_joined(:black) { panic("the plan wins") }
}
