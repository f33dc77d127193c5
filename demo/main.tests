import system { FakeStdout }

test "filtering by price changes every chart but the one of prices" {
  var stdout = FakeStdout.new()
  with Console = edit stdout { main() }

  printed = stdout.out.utf8_lossy()
  charts = printed.split_text("\n\n").list()
  expect charts[3].starts_with("== $50 or more: 315 of 1000 sales\nnorth        $2,866 ######\n")
  expect charts[4] == charts[1] and charts[5] != charts[2]
}
