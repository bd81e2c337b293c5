// Whole games of Hex between two simple players, who stay near the other stones, make and save
// bridges, and block.
import random { Rng }
import uncut { Board, Cell, Player, Position, Spot }

// Returns the moves of a game that ends in a chain, within a tenth of the given length. Black moves
// first.
pub fn of_about(edit rng: Rng, board: Board, length: Size) -> List<Cell> {
  loop {
    moves = play(edit rng, board)
    if (moves.size - length).abs() <= length / 10 { return moves }
  }
}

pub fn play(edit rng: Rng, board: Board) -> List<Cell> {
  var position = Position.new(board), moves = List<Cell>()
  loop {
    player = Player.all[moves.size % 2]
    move = choose(edit rng, position, player, moves.last())
    position.place(player, move) catch _ { panic("the cell is free") }
    moves.push(move)
    if position.has_joined(player) { return moves }
  }
}

// The best cells lie on a short way across for both players, so a move there builds and blocks.
fn choose(edit rng: Rng, position: Position, player: Player, last: Cell?) -> Cell {
  (own, other) = (detours(position, player), detours(position, player.opponent()))
  cells = position.free_cells()
  scores = cells.map(cell => {
    shape_score(position, player, cell, last) - 2 * own[cell] - 3 * other[cell] + rng.below(8)
  })

  cells[scores.find_max_by(score => score) else panic("a full board has a chain")]
}

fn shape_score(position: Position, player: Player, cell: Cell, last: Cell?) -> Int {
  board = position.board
  beside = board.neighbors(cell)
  if last is some(intrusion) and beside.has(intrusion) {
    ends = beside.count(spot => position.owner(spot) == player and board.touches(spot, intrusion))
    if ends == 2 { return 12 }  // It saves a bridge.
  }

  free_beside = beside.filter(spot => position.is_free(spot))
  for between in free_beside {
    for stone in board.neighbors(between) {
      if not is_stone(position, stone) or beside.has(stone) { continue }
      shared = free_beside.count(spot => board.touches(spot, stone))
      if shared == 2 { return 7 }  // It's a bridge away.
    }
  }

  if beside.any(spot => is_stone(position, spot)) { 5 } else { 0 }
}

fn is_stone(position: Position, spot: Spot) -> Bool {
  spot < position.board.cell_count and not position.is_free(spot)
}

// For each cell, how much longer the player's way across gets if it has to pass through there.
fn detours(position: Position, player: Player) -> List<Int> {
  (first, second) = position.board.shores(player)
  (near, far) = (distances(position, player, first), distances(position, player, second))
  lengths = List.filled_by(position.board.cell_count, cell => near[cell] + far[cell])
  shortest = position.free_cells().map(cell => lengths[cell]).min() else 0
  lengths.map(length => length - shortest)
}

const out_of_reach = 1000

// A step onto an empty cell costs 1 from its second best neighbor, or 3 from its best, which the
// opponent could block.
fn distances(position: Position, player: Player, shore: Spot) -> List<Int> {
  spot_count = position.board.spot_count()
  var distance = List.filled(spot_count, out_of_reach), is_offered = List.filled(spot_count, false)
  var waiting: List<List<Cell>> = [free_cells_beside(position, player, shore)], reached = 0
  while reached < waiting.size {
    for cell in waiting[reached].take() {
      if distance[cell] != out_of_reach { continue }
      distance[cell] = reached
      waiting.grow_to(reached + 4, [])
      for next in free_cells_beside(position, player, cell) {
        waiting[reached + (if is_offered[next] { 1 } else { 3 })].push(next)
        is_offered[next] = true
      }
    }

    reached += 1
  }

  distance
}

// The empty cells that touch a spot, either directly or through the player's stones.
fn free_cells_beside(position: Position, player: Player, start: Spot) -> List<Cell> {
  var cells = List<Cell>(), chain: List<Spot> = [start], done = 0
  while done < chain.size {
    for next in position.board.neighbors(chain[done]) {
      if position.owner(next) == player { chain.push_unique(next) }
      if position.is_free(next) and next != start { cells.push_unique(next) }
    }

    done += 1
  }

  cells
}
