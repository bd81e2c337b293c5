import system { FakeStdout }

test "White has one defense, and loses without it" {
  var stdout = FakeStdout.new()
  code = with Console = edit stdout { main() }
  expect code == 0
  printed = stdout.out.utf8_lossy()
  expect printed.contains("4  . . * X . . .\n")
  expect printed.contains("wins with c6") and printed.contains("White b7, Black c7\n")
}
