// Times a source whose quotes keep swelling and shrinking, with and without lapse times.

import ladders { Desk, Quote, TimedEvent, TimedMessage, TimedQuote }
import ./busy_desk { nanoseconds_each }

const routes = 300
const message_count = 4_000_000

// One quote stays throughout, and `swell` more come and go.
fn play(swell: Int, until: Int?) -> F64 {
  var desk = Desk(routes, 1), number: u64 = 0
  start = Clock.monotonic()
  while number < message_count {
    for step in 0..=2 * swell {
      id = if step > swell { step - swell } else { step }
      quote = Quote { id: u64(id), route: id % routes, side: :bid, price: id % 97, tonnes: 5 }
      event: TimedEvent = if step > swell {
        :withdrawal(quote.id)
      } else {
        :quote(TimedQuote { quote, until })
      }

      number += 1
      outcome = desk.receive_timed(TimedMessage { source: 0, number, event })
      if outcome != :applied { panic("message {number} wasn't applied") }
    }
  }

  nanoseconds_each(Clock.monotonic() - start, Int(number))
}

fn main() {
  for swell in [100, 400, 3000, 30_000, 1_000_000] {
    Console.print("by {swell}: {play(swell, none)} ns, or {play(swell, 1)} ns with lapse times")
  }
}
