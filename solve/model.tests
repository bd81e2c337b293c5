// A slow model of the game, which tries every move.
import ../game/board { Cell, Player }
import ../game/position { Position }
import ../test/answers { with_stone }

pub type Model { known: Map<(List<Player?>, Player), Player?> = Map() }

pub fn Model.new() -> Model { Model {} }

// None is a draw. The players mustn't both have joined.
pub fn Model.winner(edit self, position: Position, to_move: Player) -> Player? {
  key = (List.filled_by(position.board.cell_count, cell => position.owner(cell)), to_move)
  if @known.get(key) is some(winner) { return winner }
  if Player.all.first_where(player => position.has_joined(player)) is some(player) { return player }

  moves = position.free_cells()
  var best: Player? = if moves.is_empty() { none } else { to_move.opponent() }
  for cell in moves {
    winner = @winner_after(position, to_move, cell)
    if winner != to_move.opponent() { best = winner }
    if winner == to_move { break }
  }

  @known[key] = best
  best
}

pub fn Model.winner_after(edit self, position: Position, player: Player, cell: Cell) -> Player? {
  if position.has_joined(player.opponent()) { return player.opponent() }  // It's too late to move.
  @winner(with_stone(position, player, cell), player.opponent())
}
