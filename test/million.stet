// Times a log explorer with a million requests, and checks its charts against a plain recount.

import crossfilter { Crossfilter, Dimension, Id, Totals }
import random
import ./support/timing { timed }

const request_count = 1_000_000
const paths: List<Text> = ["/", "/login", "/search", "/cart", "/api/orders", "/api/products"]

data Request { second: Int, millis: F64, path: Text }

fn second_of(request: Request) -> Int { request.second }
fn millis_of(request: Request) -> F64 { request.millis }
fn path_of(request: Request) -> Text { request.path }

fn any_request(edit rng: random.Rng, second: Int) -> Request {
  Request { second, millis: rng.float() * 1000.0, path: paths[rng.below(paths.size)] }
}

// Both charts add up the requests' times, which is exact and differs for each request.
type Explorer {
  requests: Crossfilter<Request>,
  time: Dimension<Request, Int>,
  latency: Dimension<Request, F64>,
  by_hour: Totals<Request, Int, Int>,
  by_path: Totals<Request, Text, Int>,
}

fn add_time(edit total: Int, request: Request) { total += request.second }
fn remove_time(edit total: Int, request: Request) { total -= request.second }
fn hour_of(request: Request) -> Int { request.second / 3600 }

fn Explorer.new() -> Explorer {
  var requests = Crossfilter<Request>.new()
  time = requests.dimension(second_of)
  latency = requests.dimension(millis_of)
  path = requests.dimension(path_of)
  Explorer { requests, time, latency, by_hour: Totals.of(time, 0), by_path: Totals.of(path, 0) }
}

fn Explorer.update(edit self) {
  _ = @by_hour.current(@requests, hour_of, add_time, remove_time)
  _ = @by_path.current(@requests, path_of, add_time, remove_time)
}

data Charts { by_hour: Map<Int, Int>, by_path: Map<Text, Int> }

fn Explorer.charts(edit self) -> Charts {
  hours = @by_hour.current(@requests, hour_of, add_time, remove_time).sorted()
  by_path = @by_path.current(@requests, path_of, add_time, remove_time).sorted()
  Charts {
    by_hour: Map.of(hours, row => (row.group, row.total)),
    by_path: Map.of(by_path, row => (row.group, row.total)),
  }
}

fn recount(requests: [Request], first_second: Int, min_millis: F64) -> Charts {
  var charts = Charts { by_hour: Map(), by_path: Map() }
  for request in requests {
    if request.millis < min_millis { continue }
    charts.by_hour.get_or_insert(request.second / 3600, 0) += request.second
    if request.second >= first_second {
      charts.by_path.get_or_insert(request.path, 0) += request.second
    }
  }

  charts
}

type Problem = charts_differ | too_slow

fn main() {
  var rng = random.new(1), explorer = Explorer.new(), ids = List<Id>()
  var log = List.filled_by(request_count, second => any_request(edit rng, second))
  _ = timed("load three dimensions", 1, _ => ids = explorer.requests.add_all(log))
  explorer.requests.filter(explorer.time, :at_least(100_000))
  _ = timed("count two charts for the first time", 1, _ => explorer.update())

  _ = timed("move a boundary past 1,000 records, and update both", 200, turn => {
    explorer.requests.filter(explorer.latency, :at_least(F64(turn + 1)))
    explorer.update()
  })

  small_move = timed("move it past 10 records, and update both", 10_000, turn => {
    explorer.requests.filter(explorer.latency, :at_least(200.0 + F64(turn + 1) / 100.0))
    explorer.update()
  })

  if explorer.charts() != recount(log, 100_000, 300.0) { fail Problem.charts_differ }

  _ = timed("move it past 300,000 records, and update both", 4, turn => {
    explorer.requests.filter(explorer.latency, if turn % 2 == 0 { :all } else { :at_least(300.0) })
    explorer.update()
  })

  turnover = timed("add a record, remove the oldest, and update both", 200_000, turn => {
    log.push(any_request(edit rng, request_count + turn))
    explorer.requests.add(log[request_count + turn])
    explorer.requests.remove(ids[turn])
    explorer.update()
  })

  _ = timed("remove 100,000 records by a test, and update both", 1, _ => {
    explorer.requests.remove_where(request => request.second < 300_000)
    explorer.update()
  })

  var expected = Charts { by_hour: Map(), by_path: Map() }
  plain = timed("recount both from a plain list", 1, _ => {
    expected = recount(log[300_000..], 100_000, 300.0)
  })

  if explorer.charts() != expected { fail Problem.charts_differ }

  // These are about a thousand times as fast as a recount, so this leaves room for a busy machine.
  if max(small_move, turnover) * 20.0 > plain { fail Problem.too_slow }
}
