// Names a position by 128 bits, so that it's only searched once, whatever order its moves came in.
// If two ever had the same name, a strategy would fail its check, and no wrong answer be given.
import ../game/board { Cell, Player }
import ../game/position { Position }

pub data Key { low: u64, high: u64, to_move: Player }

pub fn Key.of(position: Position, to_move: Player) -> Key {
  var key = Key { low: 0, high: 0, to_move }
  for cell in 0..position.board.cell_count {
    if position.owner(cell) is some(player) { key = key.after(player, cell) }
  }

  Key { ..key, to_move }
}

pub fn Key.after(self, player: Player, cell: Cell) -> Key {
  stone = u64(4 * cell + 2 * Int(player))
  Key {
    low: @low ^ scramble(stone + 1),
    high: @high ^ scramble(stone + 2),
    to_move: player.opponent(),
  }
}

// This is SplitMix64.
fn scramble(number: u64) -> u64 {
  var bits = number *% 0x9e37_79b9_7f4a_7c15
  bits = (bits ^ (bits >> 30)) *% 0xbf58_476d_1ce4_e5b9
  bits = (bits ^ (bits >> 27)) *% 0x94d0_49bb_1331_11eb
  bits ^ (bits >> 31)
}
