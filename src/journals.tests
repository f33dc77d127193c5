fn journal_of(count: Size) -> Journal {
  var journal = Journal.new()
  for word in 0..count { journal.push(Change { word, dimension: 1 }) }
  journal
}

test "changes keep their numbers when older ones are forgotten" {
  var journal = journal_of(5)
  journal.trim(4)
  expect journal.end() == 5 and journal.since(2) is none
  expect (try journal.since(3)).map(change => change.word) == [3, 4]
}

test "a change to every word is missed by no reader" {
  var journal = journal_of(each(0, 5))
  before = journal.end()
  journal.forget_all()
  expect journal.since(before) is none and (try journal.since(journal.end())).is_empty()
}
