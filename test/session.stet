// Times a log explorer's session over two million requests, and checks what it shows after each
// kind of step against a plain recount.
//
// Each filter stays on for the later steps, except for the status and the path. With the argument
// `cleared`, every kind of step starts with no filters instead. With `unchecked` there's no
// recount, which suits a profile.

import crossfilter { Crossfilter, Dimension, Filter, GroupTotal, Id, Totals }
import random

const request_count = 2_000_000
const batch_count = 20
const table_rows = 20

const minute = 60_000
const hour = 60 * minute
const day = 24 * hour
const monday = 1_799_020_800_000

const statuses: List<Int> = [304, 404, 301, 500, 503]
const regions: List<Text> = ["us-east", "us-west", "eu-west", "eu-north", "ap-south", "sa-east"]
const sections: List<Text> = ["api/orders", "api/products", "api/users", "static/images", "blog"]
const paths: List<Text> = List.filled_by(500, rank => "/{sections[rank % 5]}/{rank * 37 % 500}")

data Request { time: Int, latency: F64, status: Int, path: Text, region: Text, bytes: Int }

fn time_of(request: Request) -> Int { request.time }
fn latency_of(request: Request) -> F64 { request.latency }
fn status_of(request: Request) -> Int { request.status }
fn path_of(request: Request) -> Text { request.path }
fn region_of(request: Request) -> Text { request.region }
fn hour_of(request: Request) -> Int { request.time / hour }
fn band_of(request: Request) -> Int { (request.latency / 10.0).to_int_clamped(0, 99) }

fn add_bytes(edit total: Int, request: Request) { total += request.bytes }
fn remove_bytes(edit total: Int, request: Request) { total -= request.bytes }

// Makes up the same requests each time, so that the recount needs no copy of them.
type Traffic { rng: random.Rng = random.new(1), count: Int = 0 }

fn due_time(number: Int) -> Int { monday + number * (7 * day) / request_count }

fn Traffic.next(edit self) -> Request {
  @count += 1
  Request {
    time: due_time(@count) + @rng.below(5000),
    latency: (3.7 + 0.9 * @rng.normal()).exp(),
    status: if @rng.chance(0.88) { 200 } else { statuses[@rng.below(statuses.size)] },
    path: paths[F64(paths.size + 1).pow(@rng.float()).to_int_clamped(1, paths.size) - 1],
    region: regions[@rng.below(regions.size)],
    bytes: 200 + @rng.below(50_000),
  }
}

fn Traffic.batch(edit self, size: Size) -> List<Request> { List.filled_by(size, _ => @next()) }

type Bars<Group> = List<GroupTotal<Group, Int>>

data Screen {
  by_hour: Bars<Int>,
  by_band: Bars<Int>,
  by_status: Bars<Int>,
  by_path: Bars<Text>,
  by_region: Bars<Text>,
  slowest: List<F64>,
}

// What the user has picked, and which requests are left.
data View {
  window_start: Int? = none,
  min_latency: F64? = none,
  status: Int? = none,
  path: Text? = none,
  region: Text? = none,
  arrivals: Int = request_count,
  removals: Int = 0,
  expired_before: Int = 0,
}

type Explorer {
  requests: Crossfilter<Request>,
  time: Dimension<Request, Int>,
  latency: Dimension<Request, F64>,
  status: Dimension<Request, Int>,
  path: Dimension<Request, Text>,
  region: Dimension<Request, Text>,
  by_hour: Totals<Request, Int, Int>,
  by_band: Totals<Request, Int, Int>,
  by_status: Totals<Request, Int, Int>,
  by_path: Totals<Request, Text, Int>,
  by_region: Totals<Request, Text, Int>,
  view: View = View {},
}

fn Explorer.new() -> Explorer {
  var requests = Crossfilter<Request>.new()
  time = requests.dimension(time_of)
  latency = requests.dimension(latency_of)
  status = requests.dimension(status_of)
  path = requests.dimension(path_of)
  region = requests.dimension(region_of)
  Explorer {
    by_hour: Totals.of(time, 0),
    by_band: Totals.of(latency, 0),
    by_status: Totals.of(status, 0),
    by_path: Totals.of(path, 0),
    by_region: Totals.of(region, 0),
    requests,
    time,
    latency,
    status,
    path,
    region,
  }
}

fn Explorer.screen(edit self) -> Screen {
  Screen {
    by_hour: @by_hour.current(@requests, hour_of, add_bytes, remove_bytes).sorted(),
    by_band: @by_band.current(@requests, band_of, add_bytes, remove_bytes).sorted(),
    by_status: @by_status.current(@requests, status_of, add_bytes, remove_bytes).sorted(),
    by_path: @by_path.current(@requests, path_of, add_bytes, remove_bytes).sorted(),
    by_region: @by_region.current(@requests, region_of, add_bytes, remove_bytes).sorted(),
    slowest: @requests.highest(@latency, table_rows).map(row => row.record.latency),
  }
}

fn only<K: Owned>(take key: K?) -> Filter<K> {
  if take key is some(picked) { :exactly(picked) } else { :all }
}

fn Explorer.drag_window(edit self, start: Int?) {
  @view.window_start = start
  @requests.filter(@time, if start is some(low) { :range(low, low + day) } else { :all })
}

fn Explorer.drag_latency(edit self, least: F64?) {
  @view.min_latency = least
  @requests.filter(@latency, if least is some(low) { :at_least(low) } else { :all })
}

fn Explorer.pick_region(edit self, region: Text?) {
  @view.region = region
  @requests.filter(@region, only(region))
}

fn Explorer.pick_status_and_path(edit self, status: Int?, path: Text?) {
  @view.status = status
  @view.path = path
  @requests.filter(@status, only(status))
  @requests.filter(@path, only(path))
}

type Tallies<Group: Key> = Map<Group, (Int, Int)>

fn tally<Group: Owned + Key + Copy>(edit tallies: Tallies<Group>, group: Group, request: Request) {
  edit entry = tallies.get_or_insert(group, (0, 0))
  entry.0 += 1
  entry.1 += request.bytes
}

fn bars<Group: Key + Ordered + Copy>(tallies: Tallies<Group>) -> Bars<Group> {
  rows = tallies.map((group, entry) => GroupTotal { group, count: entry.0, total: entry.1 })
  rows.sorted_by(row => row.group)
}

// Whether a request fails the filter on its time, latency, status, path and region.
fn View.failures(self, request: Request) -> [Bool; 5] {
  [
    @window_start is some(start) and not start <= request.time < start + day,
    @min_latency is some(least) and request.latency < least,
    @status is some(status) and request.status != status,
    @path is some(path) and request.path != path,
    @region is some(region) and request.region != region,
  ]
}

fn recount(view: View) -> Screen {
  var hours = Tallies<Int>(), bands = Tallies<Int>(), by_status = Tallies<Int>()
  var by_path = Tallies<Text>(), by_region = Tallies<Text>(), slowest = List<F64>()
  var traffic = Traffic {}
  for number in 0..view.arrivals {
    request = traffic.next()
    if number < view.removals or request.time < view.expired_before { continue }
    failed = view.failures(request)
    count = failed.count(has_failed => has_failed)
    if count == Int(failed[0]) { tally(edit hours, hour_of(request), request) }
    if count == Int(failed[1]) { tally(edit bands, band_of(request), request) }
    if count == Int(failed[2]) { tally(edit by_status, request.status, request) }
    if count == Int(failed[3]) { tally(edit by_path, request.path, request) }
    if count == Int(failed[4]) { tally(edit by_region, request.region, request) }
    if count == 0 {
      slowest.insert(slowest.partition_point(other => other > request.latency), request.latency)
      slowest.truncate(table_rows)
    }
  }

  Screen {
    by_hour: bars(hours),
    by_band: bars(bands),
    by_status: bars(by_status),
    by_path: bars(by_path),
    by_region: bars(by_region),
    slowest,
  }
}

// The clock runs only while the explorer works, and not while requests are made up.
type Session {
  explorer: Explorer = Explorer.new(),
  shown: List<(View, Screen)> = [],
  lap: Duration = 0s,
  total: Duration = 0s,
}

fn Session.timed(edit self, work: fn(edit Explorer)) {
  start = Clock.monotonic()
  work(edit @explorer)
  @lap += Clock.monotonic() - start
}

fn Session.step(edit self, change: fn(edit Explorer)) {
  @timed((edit explorer) => {
    change(edit explorer)
    if explorer.screen().slowest.size > table_rows { panic("the table has a fixed size") }
  })
}

// Keeps what's on the screen, to check once the timing is over.
fn Session.note_screen(edit self) {
  screen = @explorer.screen()
  @shown.push((@explorer.view, screen))
}

fn Session.end_lap(edit self, label: Str) {
  Console.print("{label.pad_end(44)}{(@lap.float_seconds() * 1000.0).to_fixed(1).pad_start(8)} ms")
  @total += replace(edit @lap, 0s)
}

fn Session.end_steps(edit self, label: Str, clears: Bool) {
  @note_screen()
  if clears {
    @step((edit explorer) => {
      explorer.drag_window(none)
      explorer.drag_latency(none)
    })
  }

  @end_lap(label)
}

data ScreensDiffer { number: Int }

fn main() {
  clears = Env.args().any(argument => argument == "cleared")
  var session = Session {}, traffic = Traffic {}, oldest = List<Id>()
  for _ in 0..batch_count {
    var batch = traffic.batch(request_count / batch_count)
    session.timed((edit explorer) => {
      ids = explorer.requests.add_all(batch.take())
      oldest.extend(ids.first_items(200_000 - oldest.size))
    })
  }

  session.end_lap("load 20 batches")
  session.step((edit _) => {})
  session.end_lap("count the charts for the first time")

  for turn in 0..500 {
    session.step((edit explorer) => explorer.drag_window(monday + day + turn * 5 * minute))
  }

  session.end_steps("500 drags of the window", clears)
  for turn in 0..500 {
    session.step((edit explorer) => explorer.drag_latency(5.0 + F64(turn) * 0.05))
  }

  session.end_steps("500 drags of the latency", clears)
  for turn in 0..24 {
    region: Text? = if turn % 4 == 3 { none } else { regions[turn * 5 / 3 % regions.size] }
    session.step((edit explorer) => explorer.pick_region(region))
    if turn == 22 { session.note_screen() }
  }

  session.end_steps("24 clicks on regions", clears)
  session.step((edit explorer) => explorer.pick_status_and_path(404, paths[400]))
  for turn in 0..100 {
    session.step((edit explorer) => explorer.drag_window(monday + 3 * day - turn * 5 * minute))
  }

  session.note_screen()
  session.step((edit explorer) => explorer.pick_status_and_path(none, none))
  session.end_steps("100 drags with a status and a rare path", clears)
  for turn in 0..200 {
    var batch = traffic.batch(1000)
    session.step((edit explorer) => {
      explorer.requests.add_all(batch.take())
      for id in oldest.chunk(turn, 1000) { explorer.requests.remove(id) }
      explorer.view.arrivals += 1000
      explorer.view.removals += 1000
    })
  }

  session.end_steps("200 turns of the live feed", clears)
  for turn in 1..=10 {
    cutoff = due_time(200_000 + turn * 1000)
    session.step((edit explorer) => {
      explorer.requests.remove_where(request => request.time < cutoff)
      explorer.view.expired_before = cutoff
    })
  }

  session.end_steps("10 expiries by a test", clears)
  session.lap = session.total
  session.end_lap("all of those")

  if Env.args().any(argument => argument == "unchecked") { return }
  for number, (view, screen) in session.shown {
    if screen != recount(view) { fail ScreensDiffer { number } }
  }
}
