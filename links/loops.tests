import ../game/board { Board }
import ../search/links as searches { Links }
import ../test/samples

// The connection between two stones, once its player has filled the board.
fn finished(search: Links, start: Spot, end: Spot) -> Connection {
  var connection = search.between(start, end) else panic("the search finds it")
  for cell in connection.position.free_cells() { connection.play(cell) }
  connection
}

// If loops were only cut after a join, the route would go on from 8 by 12, 13 and 14.
test "a finished connection that's longer than the map loses its loops before it's joined" {
  search = Links.find(samples.with_stones(Board.hex(4, 4), [0, 2, 8, 11], []), :black)
  var held = finished(search, 2, 2)
  for next in [11, 0, 8, 11] { held = held.join(finished(search, held.ends().1, next)) }
  expect held.route() == [2, 5, 8, 9, 6, 10, 11]
}
