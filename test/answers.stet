// Reads the package's answers, or works one out by trying each cell, for the tests and benchmarks.
import uncut { Cell, Grade, GradedMove, Player, Position }

pub fn cells_graded(moves: [GradedMove], grade: Grade) -> List<Cell> {
  moves.filter(move => move.grade == grade).map(move => move.cell)
}

pub fn with_stone(position: Position, player: Player, cell: Cell) -> Position {
  var next = copy position
  next.place(player, cell)
  next
}

// The empty cells on which one stone would leave the player's shores joined, in rising order.
pub fn winning_cells(position: Position, player: Player) -> List<Cell> {
  position.free_cells().filter(cell => with_stone(position, player, cell).has_joined(player))
}

// The lowest cell whose stone would lower the number that the player needs.
pub fn lowest_helpful_cell(position: Position, player: Player) -> Cell? {
  needed = position.stones_needed(player)
  position.free_cells()
    .first_where(cell => with_stone(position, player, cell).stones_needed(player) != needed)
}
