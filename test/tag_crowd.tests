type Steps = List<Step> where it.size <= 30

test "charts and lists of tags match a recount after each step" (steps: Steps, seed: u64) {
  set_time_limit(120s)
  var crowd = Crowd<KeyLists>.new(12, seed)
  for step in steps {
    expect take_step(edit crowd, step) succeeds
    expect crowd.check_everything() succeeds
  }
}
