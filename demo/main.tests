import system { FakeStdout }

// Each screen has four charts: regions, prices, weeks and tags.
fn printed_charts() -> List<Text> {
  var stdout = FakeStdout.new()
  with Console = edit stdout { main() }

  printed = stdout.out.utf8_lossy()
  printed.split_text("\n\n").map(chart => "{chart}")
}

test "filtering by price changes every chart but the one of prices" {
  charts = printed_charts()
  expect charts[4].starts_with("== $50 or more: 315 of 1000 sales\nnorth        $2,866 ######\n")
  expect charts[5] == charts[1] and charts[6] != charts[2] and charts[7] != charts[3]
}

// The dearest sales are listed between these two screens.
test "filtering by tags leaves the chart of tags as it was" {
  charts = printed_charts()
  (before, after) = (charts[8..12], charts[13..17])
  expect after[3].lines().map(line => line.cut(' ').0).join(" ") == "bulk gift rush"
  expect after[3] == before[3] and after[1] != before[1] and after[2] != before[2]
}
