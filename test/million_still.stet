// Times moves that next to none of a million records cross, where it would be easy to look at many.

import crossfilter { Crossfilter }

const record_count = 1_000_000

fn itself(tags: List<Int>) -> List<Int> { tags }

type Problem = wrong_selection | too_slow

// Prints the time that some steps take. They take milliseconds, so the limit leaves room for a busy
// machine.
fn timed<E>(label: Str, count: Int, step: fn(Int) fails E) {
  start = Clock.monotonic()
  for turn in 0..count {
    step(turn)
    if Clock.monotonic() - start > 3s { fail Problem.too_slow }
  }

  Console.print("{"{count} {label}".pad_end(64)}{Clock.monotonic() - start}")
}

type Way = replace | remove_and_add

fn move_past_old_versions(way: Way) {
  var records = Crossfilter<List<Int>>.new()
  tag = records.tag_dimension(itself)
  var id = records.add_all(List.filled_by(record_count, at => [at % 100]))[0]
  for _ in 0..15_000 {
    tags = List.filled_by(1000, at => 1000 + at)
    if way is :replace {
      records.replace(id, tags)
    } else {
      records.remove(id)
      id = records.add(tags)
    }
  }

  timed("moves past one record, after 15,000 of {way}", 500, turn => {
    is_hidden = turn % 2 == 0
    records.filter(tag, if is_hidden { :below(1000) } else { :all })
    if records.selected_count != record_count - Int(is_hidden) { fail Problem.wrong_selection }
  })
}

fn set_the_same_filters() {
  var records = Crossfilter<List<Int>>.new()
  tag = records.tag_dimension(itself)
  records.add_all(List.filled_by(record_count, at => if at < 10 { [1, 2] } else { [1] }))
  records.filter(tag, :all_of([1, 2]))
  if records.selected_count != 10 { fail Problem.wrong_selection }
  timed("of the same :all_of", 1000, turn => {
    records.filter(tag, :all_of(if turn % 2 == 0 { [2, 1] } else { [1, 2] }))
    if records.selected_count != 10 { fail Problem.wrong_selection }
  })

  records.add([1, 2])
  records.filter(tag, :all_of([1, 2]))
  if records.selected_count != 11 { fail Problem.wrong_selection }

  records.filter(tag, :none_of([1]))
  if records.selected_count != 0 { fail Problem.wrong_selection }
  timed("of the same :none_of", 1000, _ => {
    records.filter(tag, :none_of([1]))
    if records.selected_count != 0 { fail Problem.wrong_selection }
  })
}

fn main() {
  for way in Way.all { move_past_old_versions(way) }
  set_the_same_filters()
}
