// Times moves that next to none of a million records cross, where it would be easy to look at many.

import crossfilter { Crossfilter }
import ./support/timing { timed }

const record_count = 1_000_000

// The record that's corrected is -1.
fn key_of(number: Int) -> Int {
  if number < 0 { 1000 } else { number % 100 }
}

fn tags_of(number: Int) -> List<Int> {
  List.filled_by(if number < 0 { 1000 } else { 1 }, at => key_of(number) + at)
}

fn common_tags(number: Int) -> List<Int> {
  if number < 10 { [1, 2] } else { [1] }
}

type Problem = wrong_selection | too_slow

// All the steps together take milliseconds, so the limit leaves room for a busy machine.
fn expect_quick<E>(label: Str, count: Int, step: fn(Int) fails E) {
  deadline = Clock.monotonic() + 3s
  _ = timed(label, count, turn => {
    step(turn)
    if Clock.monotonic() > deadline { fail Problem.too_slow }
  })
}

type Kind = tags | keys
type Way = replace | remove_and_add

// A move first sorts in whatever is waiting, so with `has_moves` every old version goes in the
// dimension.
fn move_past_old_versions(kind: Kind, way: Way, has_moves: Bool) {
  var records = Crossfilter<Int>.new()
  dimension = if kind is :tags { records.tag_dimension(tags_of) } else { records.dimension(key_of) }
  var id = records.add_all(List.filled_by(record_count, at => at))[0]
  for _ in 0..15_000 {
    if way is :replace {
      records.replace(id, -1)
    } else {
      records.remove(id)
      id = records.add(-1)
    }

    if has_moves { records.filter(dimension, :at_least(0)) }
  }

  label = "move on {kind}, after 15,000 of {way}{if has_moves { " with moves" } else { "" }}"
  expect_quick(label, 500, turn => {
    is_hidden = turn % 2 == 0
    records.filter(dimension, if is_hidden { :below(1000) } else { :all })
    if records.selected_count != record_count - Int(is_hidden) { fail Problem.wrong_selection }
  })
}

fn set_the_same_filters() {
  var records = Crossfilter<Int>.new()
  tag = records.tag_dimension(common_tags)
  records.add_all(List.filled_by(record_count, at => at))
  records.filter(tag, :all_of([1, 2]))
  if records.selected_count != 10 { fail Problem.wrong_selection }
  expect_quick("set the same :all_of", 1000, turn => {
    records.filter(tag, :all_of(if turn % 2 == 0 { [2, 1] } else { [1, 2] }))
    if records.selected_count != 10 { fail Problem.wrong_selection }
  })

  records.add(0)
  records.filter(tag, :all_of([1, 2]))
  if records.selected_count != 11 { fail Problem.wrong_selection }

  records.filter(tag, :none_of([1]))
  if records.selected_count != 0 { fail Problem.wrong_selection }
  expect_quick("set the same :none_of", 1000, _ => {
    records.filter(tag, :none_of([1]))
    if records.selected_count != 0 { fail Problem.wrong_selection }
  })
}

fn main() {
  for way in Way.all {
    move_past_old_versions(:tags, way, false)
    move_past_old_versions(:keys, way, true)
  }

  set_the_same_filters()
}
