// Examples of the desk's time, as a caller sees it.

import ladders { Desk, Event, Expiry, Message, Outcome, Quote, Row }
import sim
import tasks

fn bid(id: u64, price: Int, tonnes: Int) -> Quote {
  Quote { id, route: 0, side: :bid, price, tonnes }
}

const bid_a = bid(1, 2400, 70_000)

fn send(edit desk: Desk, source: Int, number: u64, take event: Event) -> Outcome {
  desk.receive(Message { source, number, event })
}

// Says whether the bids of route 0 are just these quotes, each on a row of its own.
fn shows(desk: Desk, quotes: [Quote]) -> Bool {
  desk.ladder(0, :bid) == quotes.map(quote => Row { price: quote.price, tonnes: quote.tonnes })
}

fn silence(time: Int, source: Int) -> Expiry { Expiry { time, source, cause: :silence } }

test "the time starts at 0, and never goes back" {
  var desk = Desk(1, each(0, 2))
  expect desk.advance_to(each(Int.min_value(), -1, 0)) == [] and desk.now() == 0
  expect desk.advance_to(100) == [] and desk.advance_to(50) == []
  expect desk.now() == 100 and desk.next_due() is none
}

test "a source that reaches its silence limit is excluded, and the limit outlasts that" {
  var desk = Desk(1, 2)
  desk.set_silence_limit(0, 30)
  expect send(edit desk, 0, 1, :quote(bid_a)) == :applied and desk.advance_to(20) == []
  expect send(edit desk, 0, 2, :heartbeat) == :applied and desk.next_due() == 50
  expect desk.advance_to(49) == [] and send(edit desk, 0, 2, :heartbeat) == :stale
  expect desk.advance_to(50) == [silence(50, 0)]
  expect desk.is_excluded(0) and shows(desk, []) and desk.next_due() is none

  expect send(edit desk, 0, 3, :heartbeat) == :awaiting_resend and desk.advance_to(500) == []
  expect send(edit desk, 0, 3, :resend([bid_a])) == :applied and desk.next_due() == 530
  desk.reset_source(0)
  expect desk.advance_to(600) == []
  expect send(edit desk, 0, 1, :resend([bid_a])) == :applied and desk.next_due() == 630

  expect desk.advance_to(620) == []
  desk.set_silence_limit(0, 5)
  expect desk.next_due() == 625
  desk.set_silence_limit(0, none)
  expect desk.next_due() is none
}

test "a limit can run out at the largest time, but not past it" {
  var desk = Desk(1, 2)
  expect desk.advance_to(1) == []
  desk.set_silence_limit(0, Int.max_value())
  desk.set_silence_limit(1, Int.max_value() - 1)
  expect desk.advance_to(Int.max_value()) == [silence(Int.max_value(), 1)]
  expect not desk.is_excluded(0) and desk.next_due() is none
}

test "a limit below 1 panics, and so does one for an unknown source" {
  sim.allow_panics(1)
  (source, limit) = each((0, 0), (0, -1), (0, Int.min_value()), (-1, 1), (2, 1))
  has_panicked = tasks.isolated(() => {
    var desk = Desk(1, 2)
    desk.set_silence_limit(source, limit)
    false
  }) catch _ {
    true
  }

  expect has_panicked
}
