type Steps = List<Step> where it.size <= 12

test "thousands of items in many groups match a recount" (steps: Steps, watched: Chart, seed: u8) {
  set_time_limit(120s)
  var crowd = Crowd<Levels>.new(2400, seed)
  for chart in 0..chart_count { crowd.check_chart(chart) }
  for step in steps {
    expect take_step(edit crowd, step) succeeds
    expect crowd.check_chart(watched) succeeds
  }

  expect crowd.check_everything() succeeds
}
