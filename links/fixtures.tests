// Connections that the tests of joins start from.
import random { Rng }
import ../game/board { Board, Player, Spot }
import ../game/position { Position }
import ../search/links { Links }
import ../test/samples
import ./connection { Connection }

pub fn hex(black: [Int] = [3, 12, 21], white: [Int] = []) -> Position {
  samples.with_stones(Board.hex(5, 5), black, white)
}

pub fn found(position: Position, start: Spot, end: Spot) -> Connection {
  player = position.owner(start) else panic("an end is a stone or a shore")
  Links.find(position, player).between(start, end) else panic("the search finds it")
}

pub fn some_connections(edit rng: Rng, position: Position) -> List<Connection> {
  var all = List<Connection>()
  for player in Player.all {
    search = Links.find(position, player)
    spots = List.filled_by(position.board.spot_count(), spot => spot)
    ends = rng.sample(spots.filter(spot => position.owner(spot) == player), 5)
    for start in ends {
      all.extend(ends.filter_map(end => search.between(start, end)))
    }
  }

  all
}
