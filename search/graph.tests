import ../game/board { Board }
import ../test/samples

test "stones on a shore are one node with it, and the opponent's are left out" {
  board = Board.hex(3, 2)
  (top, _) = board.shores(:black)
  graph = Graph.new(samples.with_stones(board, [0, 2], [1, 3]), :black)
  expect graph.group_count == 2 and graph.node_count() == 4
  expect graph.node_at(top) == 1 and graph.node_at(2) == 1 and graph.node_at(4) == 2
  expect graph.node_at(3) is none
  expect graph.borders().sorted() == [(0, 2), (0, 3), (1, 2), (2, 3)]
  expect graph.path_across(1, 2) == [top, 0, 2, 4]
  expect graph.path_across(2, 1) == [4, 2, 0, top]
}
