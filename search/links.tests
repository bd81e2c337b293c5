import ../game/board { Board }
import ../game/samples

fn black_links(board: Board, black: [Int], white: [Int]) -> Links {
  Links.find(samples.with_stones(board, black, white), :black)
}

test "a finished chain needs no empty cell" {
  links = black_links(Board.hex(3, 3), [1, 4, 7], [])
  expect links.across()?.carrier() == []
  expect links.between(7, 1)?.route() == [7, 4, 1]
  expect links.between(1, 4)?.route() == [1, 4]
  expect links.between(4, 4)?.route() == [4]
}

test "a chain with one gap is a threat, and a blocked one is nothing" {
  expect black_links(Board.hex(3, 3), [1, 7], [3, 5]).across()?.weak_cells() == [4]
  expect black_links(Board.hex(3, 3), [1, 7], [3, 4, 5]).across() is none
}

test "there's no link to a spot that isn't the player's" {
  expect black_links(Board.hex(3, 3), [1], [2]).between(1, each(-1, 0, 2, 10, 13)) is none
}
