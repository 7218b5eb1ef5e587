// Compares the memory of a desk that has been through a burst with that of one that hasn't.

import ladders { Desk, Quote, Side, TimedEvent, TimedQuote }
import random
import sim
import ../bench/memory { counted, memory_left }
import ./helpers { bid, send_timed, until }

// How a burst's quotes go. Some stay throughout, or are sent again.
type Ending =
  | withdrawn
  | emptied     // Each is replaced by a quote for 0 tonnes.
  | made_plain  // They stay, at one price and with no lapse time.
  | lapsed
  | lapsed_offline  // They lapse while their source is disconnected.
  | resent          // A resend leaves them out.
  | resent_dead     // A resend has them, but too late or for 0 tonnes.
  | lost_in_gap
  | fell_silent
  | reset

// The time by which the quotes that go have lapsed.
const end_time = 1000

data Burst { routes: Int, staying: List<TimedQuote> = [], going: List<TimedQuote> = [] }

fn Burst.new(seed: u32, is_timed: Bool) -> Burst {
  var rng = random.new(seed)
  (count, quoted_routes) = (6000, [1, 30, 300][rng.below(3)])
  first_route = [0, 0, 0, 16_384][rng.below(4)]  // No slot can hold a route from there on.
  (prices, tick) = [(1, 1), (100, 1), (count, 1), (count, 1000)][rng.below(4)]
  id_step = [1, 1 << 40][rng.below(2)]
  one_in = [count, 200, 19][rng.below(3)]

  var burst = Burst { routes: first_route + quoted_routes }
  for n in 0..count {
    route = first_route + rng.below(quoted_routes)
    price = tick * rng.below(prices)
    quote = Quote { id: u64(n * id_step), route, side: :offer, price, tonnes: 5 }
    if n % one_in == 0 {
      burst.staying.push(until(if is_timed { some(2 * end_time) } else { none }, quote))
    } else {
      burst.going.push(until(if is_timed { some(1 + rng.below(end_time)) } else { none }, quote))
    }
  }

  burst
}

// A desk, and the number of its only source's latest message.
data Line { desk: Desk, number: u64 = 0 }

fn Line.send(edit self, take event: TimedEvent) {
  @number += 1
  _ = send_timed(edit @desk, 0, @number, event)
}

fn Line.send_each(edit self, quotes: [TimedQuote]) {
  for timed in quotes { @send(:quote(timed)) }
}

fn emptied(timed: TimedQuote) -> TimedQuote {
  TimedQuote { ..timed, quote: Quote { ..timed.quote, tonnes: 0 } }
}

fn made_plain(timed: TimedQuote) -> TimedQuote {
  TimedQuote { quote: Quote { ..timed.quote, price: 0 } }
}

fn Line.end(edit self, burst: Burst, ending: Ending) {
  match ending {
    :withdrawn => {
      for timed in burst.going { @send(:withdrawal(timed.quote.id)) }
    }
    :emptied => @send_each(burst.going.map(emptied))
    :made_plain => @send_each(burst.going.map(made_plain))
    :lapsed => { _ = @desk.advance_to(end_time) }
    :lapsed_offline => {
      @desk.exclude_source(0)
      _ = @desk.advance_to(end_time)
    }
    :resent => {}
    :resent_dead => {
      _ = @desk.advance_to(end_time)
      dead = burst.going.map(timed => if timed.until is none { emptied(timed) } else { timed })
      @send(:resend(burst.staying + dead))
    }
    :lost_in_gap => {
      @number += 1
      @send(:heartbeat)
    }
    :fell_silent => {
      @desk.set_silence_limit(0, 1)
      _ = @desk.advance_to(1)
    }
    :reset => @desk.reset_source(0)
  }

  if ending is :resent | :lost_in_gap | :fell_silent | :reset { @send(:resend(burst.staying)) }
}

// Returns the desk after `play`, and how many more bytes it holds than it did before. By then it
// has already reported on each quoted route, as the room for that depends on routes and not on
// quotes.
fn measure(burst: Burst, play: fn(edit Line)) -> (Desk, Int) {
  var line = Line { desk: Desk(burst.routes, 1) }
  line.send(:resend(Map.of(burst.going, timed => (timed.quote.route, timed)).values()))
  line.send(:resend([]))
  _ = line.desk.take_changes()

  before = memory_left()
  play(edit line)
  _ = line.desk.take_changes()
  held = before - memory_left()
  (line.desk, held)
}

fn expect_memory_back(burst: Burst, ending: Ending, is_resent: Bool) {
  all = burst.staying + burst.going
  left = burst.staying + if ending == :made_plain { burst.going.map(made_plain) } else { [] }
  counted(() => {
    var (quiet, needed) = measure(burst, (edit line) => line.send_each(left))
    var (busy, held) = measure(burst, (edit line) => {
      if is_resent { line.send(:resend(all)) } else { line.send_each(all) }
      line.end(burst, ending)
    })

    expect held <= 4 * needed + 24_000

    expect busy.reconnect_source(0) == (ending == :lapsed_offline)
    for route in Set.of(all.map(timed => timed.quote.route)) {
      expect busy.ladder(route, :offer) == quiet.ladder(route, :offer)
    }
  })
}

test "a burst leaves about the memory that its survivors would take alone" (
  seed: u32,
  ending: Ending,
  is_resent: Bool,
) {
  set_time_limit(120s)
  burst = Burst(seed, is_timed: ending is :lapsed | :lapsed_offline or seed % 2 == 0)
  expect_memory_back(burst, ending, is_resent)
}

test "memory comes back after a burst that leaves a price or two in each of many reserves" {
  var burst = Burst { routes: 100 }
  for n in 0..25_000 {
    timed = until(none, Quote { ..bid(u64(n), 1000 * n, 5), route: n % 100, side: :offer })
    if n < 1000 { burst.staying.push(timed) } else { burst.going.push(timed) }
  }

  // The best prices go first, or those in reserve do.
  if each(false, true) {
    for edit timed in burst.going { timed.quote.price = -timed.quote.price }
  }

  expect_memory_back(burst, :withdrawn, is_resent: false)
}

test "reporting on a great many ladders at once leaves no room for that behind" {
  quotes = List.filled_by(20_000, route => until(none, Quote { ..bid(u64(route), 0, 5), route }))
  counted(() => {
    var line = Line { desk: Desk(quotes.size, 1) }
    before = memory_left()
    line.send_each(quotes)
    line.send(:resend([]))
    expect line.desk.take_changes() == []
    expect before - memory_left() <= 24_000 and not line.desk.is_excluded(0)
  })
}

// Each rebuild allocates in proportion to its work, so this shows its cost without a clock.
test "quotes that keep swelling and shrinking cost little for each message" (seed: u32) {
  set_time_limit(120s)
  var rng = random.new(seed), line = Line { desk: Desk(1, 1) }
  quotes = List.filled_by(2 + rng.below(3000), n => until(end_time, bid(u64(n), 1000 * n, 5)))
  line.send_each(quotes)

  // On its way down, it stops at every size to regain a few quotes, or now and then most of them.
  allocated = sim.bytes_allocated(() => {
    for size in reverse 0..quotes.size {
      regained = quotes[size..].first_items(if rng.below(500) == 0 { 2000 } else { 3 })
      line.send_each(regained)
      for timed in regained { line.send(:withdrawal(timed.quote.id)) }
    }
  })

  expect allocated <= 500 * line.number
}
