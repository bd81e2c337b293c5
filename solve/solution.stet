// Settles a position: by the analysis if it can, and otherwise by searching the game tree.
import ../analysis { Analysis }
import ../game/board { Cell, Player }
import ../game/nearer { brings_nearer, nearer_cell }
import ../game/position { Position, is_finished }
import ../search/limits { Limits }
import ../search/work { Work }
import ./explorer { Explorer }
import ./plan as plans { Plan }
import ./strategy as strategies { Strategy }

// It's a draw if neither player can force a win, and unknown if the work ran out.
pub type Outcome = win(Player) | draw | unknown

pub type Solution {
  pub readonly outcome: Outcome,

  // For the player to move, unless the game is over or the board is full. It keeps their win or
  // their draw, and if they lose, it's in the winner's way. If the outcome is unknown, it wasn't
  // proved to lose.
  pub readonly move: Cell?,
  plans: List<Plan>,
}

pub fn Solution.of(position: Position, to_move: Player, limits: Limits = Limits {}) -> Solution {
  // There's a plan for the winner, or for each player in a draw, and it starts from this position.
  claim every player: Player {
    (result.plan(player) is not none) == (result.outcome == :win(player) or result.outcome == :draw)
  }

  claim every player: Player {
    if result.plan(player) is some(plan) {
      plan.starts(position, to_move, player) and (plan.wins or result.outcome == :draw)
    }
  }

  // There's a legal move just while the game goes on, and it's the one that the plan would play.
  claim (result.move is none) == (is_finished(position) or position.has_no_room())
  claim if result.move is some(cell) { position.is_free(cell) }
  claim if result.move is not none and result.plan(to_move) is some(plan) {
    result.move == first_move(plan)
  }

  // A loser's move takes a cell that would have brought the winner nearer.
  claim if result.outcome == :win(to_move.opponent()) and result.move is some(cell) {
    brings_nearer(position, to_move.opponent(), cell)
  }

  // It's never behind the analysis.
  claim if Analysis.of(position, to_move, limits).winner is some(winner) {
    result.outcome == :win(winner)
  }

  // A finished game lacks a winner only if both players have joined.
  (analysis, has_ended) = (Analysis.of(position, to_move, limits), is_finished(position))
  if analysis.winner is none and has_ended {
    return Solution { outcome: :unknown, move: none, plans: [] }
  }

  match search(position, to_move, limits, analysis) {
    :win(strategy) => {
      plan = checked_plan(strategy, position, to_move, strategy.player)
      if not plan.wins { panic("a win has a winning strategy") }
      move = if has_ended { none } else { move_for(to_move, plan) }
      Solution { outcome: :win(plan.player), move, plans: [plan] }
    }
    :draw(own, other) => {
      own_plan = checked_plan(own, position, to_move, to_move)
      other_plan = checked_plan(other, position, to_move, to_move.opponent())
      Solution { outcome: :draw, move: first_move(own_plan), plans: [own_plan, other_plan] }
    }
    :unknown(move) => {
      if not position.is_free(move) { panic("the search only tries legal moves") }
      Solution { outcome: :unknown, move, plans: [] }
    }
  }
}

// The winner has a plan, and so has each player in a draw. Each call returns one that's unplayed.
pub fn Solution.plan(self, player: Player) -> Plan? {
  @plans.first_where(plan => plan.player == player)
}

// In a game that's won but not finished, the winner follows their plan, and the loser blocks.
fn move_for(mover: Player, winning: Plan) -> Cell? {
  if mover == winning.player {
    first_move(winning)
  } else {
    nearer_cell(winning.position, winning.player)
  }
}

// A plan has no move once the board is full.
fn first_move(take plan: Plan) -> Cell? {
  plan.play() catch _ { return none }
}

// The search isn't trusted to have kept track of which strategy is for which position.
fn checked_plan(
  strategy: Frozen<Strategy>,
  position: Position,
  to_move: Player,
  player: Player,
) -> Plan {
  claim result.starts(position, to_move, player)

  if strategy.player != player or not strategy.stands_in(position) {
    panic("a strategy doesn't stand")
  }

  if player != to_move and not strategy.weak.is_empty() { panic("a strategy isn't firm") }
  plans.of_strategy(strategy, position, to_move)
}

// A draw has the strategy of the player to move, and then their opponent's.
type Found = win(Frozen<Strategy>) | draw(Frozen<Strategy>, Frozen<Strategy>) | unknown(Cell)

fn search(position: Position, to_move: Player, limits: Limits, analysis: Analysis) -> Found {
  threat = strategies.of_threat(analysis)
  if analysis.winner is some(winner) {
    win = if winner == to_move { strategies.of_attack(analysis) } else { threat }
    return :win(win else panic("a connection that's ahead makes a strategy"))
  }

  // First, can the player to move win? If not, can their opponent?
  var work = Work.new(limits.work), losses = [threat].filter_map(known => known)
  var holds = List<Frozen<Strategy>>()
  for attacker in [to_move, to_move.opponent()] {
    var tree = Explorer.new(position, attacker, limits)
    var found = tree.step(position, to_move, edit work)
    for known in losses { found = tree.learn(position, to_move, known) }
    while found is none and not work.is_spent() { found = tree.step(position, to_move, edit work) }
    answer = found else return :unknown(tree.best_move(position, to_move))
    if answer.wins { return :win(answer) }
    holds.push(answer)
    losses.append(tree.refutations(position, to_move).filter(known => known.wins))
  }

  :draw(holds[1], holds[0])
}
