import ../game/board { Board, Shores }
import ../game/samples

fn black_links(board: Board, black: [Int], white: [Int]) -> Links {
  Links.find(samples.with_stones(board, black, white), :black)
}

test "a finished chain needs no empty cell" {
  links = black_links(Board.hex(3, 3), [1, 4, 7], [])
  expect links.across()?.carrier() == []
  expect links.between(7, 1)?.route() == [7, 4, 1]
  expect links.between(1, 4)?.route() == [1, 4]
  expect links.between(4, 4)?.route() == [4]
}

test "a chain with one gap is a threat, and a blocked one is nothing" {
  expect black_links(Board.hex(3, 3), [1, 7], [3, 5]).across()?.weak_cells() == [4]
  expect black_links(Board.hex(3, 3), [1, 7], [3, 4, 5]).across() is none
}

test "there's no link to a spot that isn't the player's" {
  expect black_links(Board.hex(3, 3), [1], [2]).between(1, each(-1, 0, 2, 10, 13)) is none
}

test "two stones a bridge apart are linked by two cells" {
  link = black_links(Board.hex(4, 3), [3, 7], []).between(3, 7)
  expect link?.is_firm() == true and link?.carrier() == [4, 6]
}

test "a link between stones may run along their own shore" {
  board = Board.hex(3, 3)
  (top, _) = board.shores(:black)
  expect black_links(board, [0, 2], [1]).between(0, 2)?.route() == [0, top, 2]
}

test "two bridges that share a cell don't make a firm link" {
  // Cells 0 and 2 each bridge to cell 4, but only if each has cell 1.
  board = Board.new(
    6,
    [(0, 3), (3, 4), (0, 1), (1, 4), (2, 1), (2, 5), (5, 4)],
    Shores { first: [0], second: [2] },
    Shores { first: [], second: [] },
  )

  links = black_links(board, [0, 2, 4], [])
  expect links.between(0, 4)?.carrier() == [1, 3] and links.between(4, 2)?.carrier() == [1, 5]
  expect links.across()?.weak_cells() == [1]
}
