// Lets a million quotes lapse one at a time, and then plays the start of a busy desk's feed with
// lapse times. The benchmark panics if a ladder ends up unlike the top of a plain sort.

import ladders { Desk, Expiry, Quote, TimedEvent, TimedMessage, TimedQuote }
import ../bench/lapsing as bench

const count = 1_000_000

fn numbered(n: Int) -> Quote {
  Quote { id: u64(n), route: 0, side: :bid, price: 2400 + n % 100, tonnes: 1 }
}

fn lapse_one_at_a_time() {
  start = Clock.monotonic()
  var desk = Desk(1, 2)
  for n in 1..=count {
    event = TimedEvent.quote(TimedQuote { quote: numbered(n), until: n })
    outcome = desk.receive_timed(TimedMessage { source: 0, number: u64(n), event })
    if outcome != :applied { panic("message {n} wasn't applied") }
  }

  for n in 1..=count {
    if desk.next_due() != n { panic("the next thing isn't due at {n}") }
    lapse = Expiry { time: n, source: 0, cause: :lapse(numbered(n)) }
    if desk.advance_to(n) != [lapse] { panic("advancing to {n} didn't report just that id") }
  }

  if desk.ladder(0, :bid) != [] { panic("the ladder isn't empty") }
  spent = Clock.monotonic() - start
  Console.print("{count} quotes came and lapsed in {spent.ms()} ms")
  if spent >= 10s { panic("that should take less than ten seconds") }
}

fn main() {
  lapse_one_at_a_time()
  bench.play(count)
}
