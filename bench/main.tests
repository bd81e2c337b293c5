test "whole games get the answers that they got before the search was tuned" {
  board = Board.hex(8, 8)
  var rng = random.new(1), tally = Tally {}
  for _ in 0..3 { follow(board, games.play(edit rng, board), edit tally) }
  expect tally == Tally { positions: 59, won: 30, digest: 9697801056532961925 }
}
