// Grades every move of a position, sharing the work evenly among those that are still unknown.
import ../analysis { Analysis }
import ../game/board { Cell, Player }
import ../game/position { Position, is_finished, place_on_free }
import ../search/limits { Limits }
import ../search/work { Work }
import ./currents { rank_moves }
import ./explorer { Explorer }
import ./grades { GradedMove, Sheet, is_earned }
import ./strategy as strategies

// Returns a grade for each empty cell, in rising order, or nothing if the game is finished.
pub fn grade_moves(position: Position, to_move: Player, limits: Limits) -> List<GradedMove> {
  claim result.map(move => move.cell)
    == if is_finished(position) { [] } else { position.free_cells() }
  claim every move in result { is_earned(move, position, to_move) }
  claim every move in result {
    move.grade == :loss or Analysis.of(position, to_move, limits).defenses.has(move.cell)
  }

  if is_finished(position) { return [] }
  var sheet = Sheet.new(position, to_move)
  enter_analysis(edit sheet, Analysis.of(position, to_move, limits))
  for player in Player.all {
    if strategies.of_cut(position, player) is some(cut) { sheet.enter(Frozen.of(cut)) }
  }

  search(edit sheet, limits)
  position.free_cells().map(cell => GradedMove { cell, grade: sheet.grade(cell) })
}

fn enter_analysis(edit sheet: Sheet, analysis: Analysis) {
  if strategies.of_threat(analysis) is some(threat) { sheet.enter(threat) }

  // A sheet takes the mover's strategy as it is after the move. One with no key wins after any.
  if strategies.of_attack(analysis) is some(attack) { sheet.enter(strategies.past_key(attack)) }
}

// A move that waits for its next turn at the search.
data Turn { spent: Int, rank: Size, cell: Cell }

fn is_sooner(a: Turn, b: Turn) -> Bool { (a.spent, a.rank) < (b.spent, b.rank) }

// The move that has had the least work always goes next, for one position.
fn search(edit sheet: Sheet, limits: Limits) {
  claim sheet.adds_to(old sheet)

  (position, mover) = (copy sheet.position, sheet.mover)
  var turns = Heap<Turn>(), work = Work.new(limits.work)
  for rank, cell in rank_moves(position) {
    if sheet.grade(cell) == :unknown { turns.push(Turn { spent: 0, rank, cell }, is_sooner) }
  }

  if turns.is_empty() { return }

  // A position takes two searches and two checks, and mustn't take more than one move's share.
  share = Limits { ..limits, work: limits.work / (4 * turns.size) }
  var trees = Player.all.map(attacker => Explorer.new(position, attacker, share))
  while not work.is_spent() and turns.pop(is_sooner) is some(turn) {
    invariant every waiting in turns.unordered() { position.is_free(waiting.cell) }

    if sheet.grade(turn.cell) != :unknown { continue }
    attacker = if sheet.is_known_not_to_win(turn.cell) { mover.opponent() } else { mover }
    var next = copy position
    place_on_free(edit next, mover, turn.cell)
    before = work.left
    if trees[Int(attacker)].step(next, mover.opponent(), edit work) is some(answer) {
      sheet.enter(answer)
    }

    turns.push(Turn { ..turn, spent: turn.spent + before - work.left }, is_sooner)
  }
}
