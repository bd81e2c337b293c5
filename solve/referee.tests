// Plays plans out, on a position of its own.
import random { Rng }
import ../game/board { Player }
import ../game/position { Position }
import ../test/answers { winning_cells }
import ./plan { Plan }

pub fn is_over(game: Position) -> Bool {
  Player.all.any(player => game.has_joined(player)) or game.free_cells().is_empty()
}

// Says whether the plan does what it promises against every defense.
pub fn meets_every_defense(take plan: Plan, take game: Position, to_move: Player) -> Bool {
  if to_move == plan.player and not is_over(game) { take_turn(edit plan, edit game) }
  if is_over(game) { return has_kept_promise(plan, game) }
  for cell in game.free_cells() {
    var told = copy plan, next = copy game
    told.tell(cell)
    next.place(plan.player.opponent(), cell)
    if not meets_every_defense(told, next, plan.player) { return false }
  }

  true
}

// The same, against one that's drawn. It mostly takes a cell that the plan is about to use.
pub fn meets_drawn_defense(edit rng: Rng, take plan: Plan) -> Bool {
  var game = copy plan.position
  while not is_over(game) {
    if plan.to_move == plan.player {
      take_turn(edit plan, edit game)
      continue
    }

    var cell = rng.choice(game.free_cells()) else panic("the board isn't full"), peek = copy plan
    peek.tell(cell)
    if rng.chance(0.8) and not peek.is_over() { cell = peek.play() }
    plan.tell(cell)
    game.place(plan.player.opponent(), cell)
  }

  has_kept_promise(plan, game)
}

// If one stone would join the shores of a plan for a draw, it has to play the lowest that does.
fn take_turn(edit plan: Plan, edit game: Position) {
  player = plan.player
  move = plan.play()
  if not plan.wins {
    expect move == (winning_cells(game, player).first() else move)
  }

  game.place(player, move)
}

fn has_kept_promise(plan: Plan, game: Position) -> Bool {
  plan.is_over()
    and not game.has_joined(plan.player.opponent())
    and (game.has_joined(plan.player) or not plan.wins)
}
