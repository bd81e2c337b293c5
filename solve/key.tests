import random
import ../test/answers { with_stone }
import ../test/samples

test "a position has the same key however it's reached, and each move gives another" (seed: u64) {
  var rng = random.new(seed)
  position = samples.small_position(edit rng, 6)
  var seen = Set.of(Player.all.map(player => Key.of(position, player)))
  for cell in position.free_cells() {
    for player in Player.all {
      next = with_stone(position, player, cell)
      key = Key.of(position, player).after(player, cell)
      expect key == Key.of(next, player.opponent()) and seen.add(key)
    }
  }
}
