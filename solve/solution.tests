import random
import ../game/board { Board, Shores }
import ../game/position { IllegalMove }
import ../test/answers { lowest_helpful_cell }
import ../test/samples { no_shores }
import ./model { Model }
import ./referee

const no_work = Limits { work: 0 }
const no_links = Limits { firm_links: 1, threats: 1, carrier: 0, work: 1 << 40 }

fn plan_of(solution: Solution, player: Player) -> Plan {
  solution.plan(player) else panic("the player has a plan")
}

fn outcome_of(winner: Player?) -> Outcome {
  if winner is some(player) { :win(player) } else { :draw }
}

// Checks all that the solution says against trying every move.
fn expect_right(solution: Solution, position: Position, to_move: Player) {
  var slow = Model.new()
  winner = slow.winner(position, to_move)
  expect solution.outcome == :unknown or solution.outcome == outcome_of(winner)
  expect (solution.move is none) == referee.is_over(position)
  if solution.move is some(move) {
    after = slow.winner_after(position, to_move, move)
    expect solution.outcome == :unknown or after == winner
    if solution.outcome == :win(to_move.opponent()) {
      expect move == lowest_helpful_cell(position, to_move.opponent())
    }
  }

  for player in Player.all {
    has_plan = solution.outcome == :win(player) or solution.outcome == :draw
    expect (solution.plan(player) is not none) == has_plan
    plan = solution.plan(player) else continue
    expect plan.wins == (winner == player) and referee.meets_every_defense(plan, position, to_move)
  }
}

test "with enough work a position is settled, whatever the other limits" (
  seed: u64,
  drawn: Limits,
) {
  var rng = random.new(seed)
  (position, to_move) = (samples.small_position(edit rng, 6), Player.all[rng.below(2)])
  if Player.all.all(player => position.has_joined(player)) { return }
  solution = Solution.of(position, to_move, each(Limits {}, Limits { ..drawn, work: 1 << 40 }))
  expect solution.outcome != :unknown
  expect_right(solution, position, to_move)
}

test "with too little work, a solve is never wrong, and knows what the analysis does" (seed: u64) {
  var rng = random.new(seed)
  (position, to_move) = (samples.small_position(edit rng, 7), Player.all[rng.below(2)])
  if Player.all.all(player => position.has_joined(player)) { return }
  limits = Limits { work: rng.below(1 << rng.between(8, 20)), carrier: each(2, 96) }
  (solution, analysis) =
    (Solution.of(position, to_move, limits), Analysis.of(position, to_move, limits))
  expect_right(solution, position, to_move)
  if analysis.winner is some(winner) { expect solution.outcome == :win(winner) }
  if solution.outcome == :unknown { expect analysis.defenses.any(cell => solution.move == cell) }
}

test "with no work, an open game is unknown, and has a move but no plan" {
  position = Position.new(Board.hex(5, 5))
  solution = Solution.of(position, :black, no_work)
  expect solution.outcome == :unknown and solution.move is some(cell) and position.is_free(cell)
  expect solution.plan(each(Player.all)) is none
}

test "with no work, a finished game has its winner, and no move" {
  solution =
    Solution.of(samples.with_stones(Board.hex(3, 3), [0, 3, 6], []), each(Player.all), no_work)
  expect solution.outcome == :win(:black) and solution.move is none
  expect plan_of(solution, :black).is_over()
}

test "if both players have joined, a solve is unknown" {
  position = samples.with_stones(samples.grid(3, has_diagonals: true), [0, 4, 7], [3, 1, 2])
  solution = Solution.of(position, each(Player.all))
  expect solution.outcome == :unknown and solution.move is none
  expect solution.plan(each(Player.all)) is none
}

test "a map with no cells is a draw, with no move" {
  solution = Solution.of(Position.new(Board.new(0, [], no_shores, no_shores)), :black, no_work)
  expect solution.outcome == :draw and solution.move is none
}

test "an empty grid without diagonals is a draw, and neither plan loses" {
  (position, to_move) = (Position.new(samples.grid(3, has_diagonals: false)), each(Player.all))
  solution = Solution.of(position, to_move)
  expect solution.outcome == :draw
  expect referee.meets_every_defense(plan_of(solution, each(Player.all)), position, to_move)
}

test "a grid without diagonals can be won, and is a draw with no work once both are cut off" {
  board = samples.grid(3, has_diagonals: false)
  won = Solution.of(samples.with_stones(board, [0, 3], [4, 7]), :black)
  expect won.outcome == :win(:black) and won.move == 6

  (blocked, to_move) = (samples.with_stones(board, [0, 4, 8], [1, 3, 5]), each(Player.all))
  drawn = Solution.of(blocked, to_move, no_work)
  expect drawn.outcome == :draw
  expect_right(drawn, blocked, to_move)
}

test "a plan for a draw joins its shores when the opponent lets it, and otherwise plays on" {
  board = Board.new(5, [(3, 4)], Shores { first: [3], second: [4] }, no_shores)
  solution = Solution.of(samples.with_stones(board, [3], []), :white)
  expect solution.outcome == :draw and solution.move == 4

  var spared = plan_of(solution, :black), blocked = plan_of(solution, :black)
  spared.tell(0)
  expect spared.play() == 4
  expect spared.is_over() and spared.position.has_joined(:black)

  blocked.tell(4)
  expect blocked.play() == 0
  blocked.tell(1)
  expect blocked.play() == 2
  expect blocked.is_over() and not blocked.position.has_joined(:black)
}

test "in a lost position, the move is in the winner's way" {
  board = Board.hex(5, 5)
  last_gap = Solution.of(samples.with_stones(board, [3, 8, 9, 12, 21], [0, 17]), :white)
  expect last_gap.outcome == :win(:black) and last_gap.move == 16
  opening = Solution.of(samples.with_stones(board, [12], []), :white)
  expect opening.outcome == :win(:black) and opening.move == 2
  two_ways = Solution.of(samples.with_stones(board, [0], [10, 11, 12, 13]), :black)
  expect two_ways.outcome == :win(:white) and two_ways.move == 9
}

test "a race between two firm connections is settled" {
  position = samples.with_stones(samples.grid(4, has_diagonals: true), [9, 11, 13], [4, 15])
  analysis = Analysis.of(position, :white)
  expect analysis.winner is none
  expect analysis.attack?.is_firm() == true and analysis.threat?.is_firm() == true
  solution = Solution.of(position, :white)
  expect solution.outcome == :win(:white) and solution.move == 5
}

test "a race that the player to move loses is settled, even with no links to help" {
  position = samples.with_stones(samples.grid(4, has_diagonals: true), [4, 5, 9], [6, 7])
  solution = Solution.of(position, :white, each(Limits {}, no_links))
  expect solution.outcome == :win(:black) and solution.plan(:white) is none
  expect referee.meets_every_defense(plan_of(solution, :black), position, :white)
}

test "the first player wins on an empty 6 by 6 Hex board, where the analysis can't say" {
  position = Position.new(Board.hex(6, 6))
  solution = Solution.of(position, :black)
  expect Analysis.of(position, :black).winner is none and solution.outcome == :win(:black)
  expect solution.move is some(5 | 7..=28 | 30)

  var plan = plan_of(solution, :black), rng = random.new(1)
  opening = plan.play()
  untold = copy plan
  expect solution.move == opening
  expect plan.tell(opening) fails IllegalMove.taken(_)
  expect plan.tell(36) fails IllegalMove.off_the_map(36)
  expect plan == untold
  for cell in plan.position.free_cells() {
    var told = copy plan
    told.tell(cell)
    expect referee.meets_drawn_defense(edit rng, told)
  }
}

test "a 9 by 9 position is lost though the analysis lists four defenses" {
  position =
    samples.with_stones(Board.hex(9, 9), [9, 38, 48, 49, 55, 57, 65], [40, 45, 56, 58, 64, 66])
  (analysis, solution) = (Analysis.of(position, :white), Solution.of(position, :white))
  expect analysis.winner is none and analysis.defenses == [29, 39, 73, 74]
  expect solution.outcome == :win(:black) and solution.plan(:white) is none
  expect position.free_cells().size == 68

  var rng = random.new(1)
  for cell in position.free_cells() {
    var plan = plan_of(solution, :black)
    plan.tell(cell)
    expect referee.meets_drawn_defense(edit rng, plan)
  }
}

test "higher limits don't put a solve out of reach" {
  limits = Limits { firm_links: 1000, threats: 1000, branches: 64, joins_at_shores: true }
  expect Solution.of(Position.new(Board.hex(6, 6)), :white, limits).outcome == :win(:white)
}
