// Has each source in turn send a million quotes and lose all but one, and prints the program's
// resident memory at the end. Its argument is the way in which the quotes go.

import io
import ladders { Desk, Message, Quote, Row, TimedMessage, TimedQuote }

const routes = 300
const sources = 8
const last_id = 1_000_000

pub type Way =
  | lapsed
  | lapsed_offline  // They lapse while their source is disconnected.
  | withdrawn
  | withdrawn_deep  // Each source has a route of its own, and each quote a price of its own.

fn numbered(way: Way, source: Int, id: Int) -> Quote {
  (route, step) = if way == :withdrawn_deep { (source, id) } else { (id % routes, id % 100) }
  Quote { id: u64(id), route, side: :bid, price: 2400 + step, tonnes: 5 }
}

fn send_and_lapse(edit desk: Desk, way: Way, source: Int) {
  for id in 0..=last_id {
    until = if id == 0 { Int.max_value() } else { desk.now() + id }
    timed = TimedQuote { quote: numbered(way, source, id), until }
    _ = desk.receive_timed(TimedMessage { source, number: u64(id + 1), event: :quote(timed) })
  }

  if way == :lapsed {
    for _ in 0..last_id { _ = desk.advance_to(desk.now() + 1) }
  } else {
    desk.exclude_source(source)
    _ = desk.advance_to(desk.now() + last_id)
    _ = desk.reconnect_source(source)
  }
}

fn send_and_withdraw(edit desk: Desk, way: Way, source: Int) {
  for id in 0..=last_id {
    quote = numbered(way, source, id)
    _ = desk.receive(Message { source, number: u64(id + 1), event: :quote(quote) })
  }

  for id in 1..=last_id {
    _ = desk.receive(Message { source, number: u64(last_id + 1 + id), event: :withdrawal(u64(id)) })
  }
}

pub fn play(way: Way) -> Desk {
  var desk = Desk(routes, sources)
  for source in 0..sources {
    match way {
      :lapsed | :lapsed_offline => send_and_lapse(edit desk, way, source)
      :withdrawn | :withdrawn_deep => send_and_withdraw(edit desk, way, source)
    }
  }

  desk
}

// Panics unless each source has just its quote with id 0 left.
pub fn check_ladders(desk: Desk, way: Way) {
  quotes = List.filled_by(sources, source => numbered(way, source, 0))
  for route in 0..routes {
    tonnes = 5 * quotes.count(quote => quote.route == route)
    left: List<Row> = if tonnes == 0 { [] } else { [Row { price: 2400, tonnes }] }
    if desk.ladder(route, :bid) != left { panic("route {route}'s ladder is wrong") }
  }
}

fn main() {
  name = if Env.args() is [arg] { "{arg}" } else { "lapsed" }
  way = Way.from_name(name) else panic("there's no such way")
  desk = play(way)

  // Only Linux has this file.
  for line in io.read("/proc/self/status").utf8_lossy().lines() {
    if line.starts_with("VmRSS") { Console.print(line) }
  }

  check_ladders(desk, way)
}
