fn versions_after(edit history: History, facts: [Int], kept: Size) -> List<Version> {
  facts.map(fact => {
    history.note(fact)
    history.advance(kept)
    history.now
  })
}

test "a copy shares just the versions from before it went its own way" {
  var history = History.new()
  shared_versions = versions_after(edit history, [0, 0], 9)
  var other = copy history
  own = versions_after(edit history, [1, 2, 3], 9)
  others = versions_after(edit other, [2, 1, 3, 4], 9)
  expect (shared_versions + own).all(version => history.origin_of(version) is :ours)
  expect others.all(version => history.origin_of(version) is :foreign)
}

test "only the latest versions are remembered" {
  var history = History.new()
  origins = versions_after(edit history, [1, 2, 3, 4], 2).map(version => history.origin_of(version))
  expect origins == [:too_old_to_tell, :ours, :ours, :ours]
}
