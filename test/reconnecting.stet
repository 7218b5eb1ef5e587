// Reconnects a source that has a million quotes, first with all of them and then with half lapsed.

import ladders { Desk, Quote, Row, TimedMessage, TimedQuote, depth }

const count = 1_000_000

// The best offers are the first to lapse.
fn numbered(n: Int) -> TimedQuote {
  TimedQuote { quote: Quote { id: u64(n), route: 0, side: :offer, price: n, tonnes: 1 }, until: n }
}

fn drop_until(edit desk: Desk, time: Int) {
  desk.exclude_source(0)
  if desk.advance_to(time) != [] { panic("a disconnected source's quote was reported") }

  start = Clock.monotonic()
  if not desk.reconnect_source(0) { panic("the source wasn't reconnected") }
  Console.print("{count - time} quotes came back in {(Clock.monotonic() - start).ms()} ms")

  best = List.filled_by(depth, at => Row { price: time + 1 + at, tonnes: 1 })
  if desk.ladder(0, :offer) != best { panic("the ladder is wrong") }
}

fn main() {
  var desk = Desk(1, 2)
  quotes = List.filled_by(count, at => numbered(at + 1))
  outcome = desk.receive_timed(TimedMessage { source: 0, number: 1, event: :resend(quotes) })
  if outcome != :applied { panic("the resend wasn't applied") }

  drop_until(edit desk, 0)
  drop_until(edit desk, count / 2)
  if desk.advance_to(count).size != count / 2 { panic("the other half didn't lapse") }
  if desk.ladder(0, :offer) != [] { panic("the ladder isn't empty") }
}
