// Examples of the desk's time, as a caller sees it.

import ladders {
  Change, Desk, Event, Expiry, Outcome, Quote, Row, Side, TimedEvent, TimedMessage, TimedQuote,
  max_price, max_tonnes,
}
import ./helpers { bid, bid_a, bid_b, bid_c, lapse, send, send_timed, shows, silence, until }

test "the time starts at 0, and never goes back" {
  var desk = Desk(1, each(0, 2))
  expect desk.advance_to(each(Int.min_value(), -1, 0)) == [] and desk.now() == 0
  expect desk.advance_to(100) == [] and desk.advance_to(50) == []
  expect desk.now() == 100 and desk.next_due() is none
}

test "a source that reaches its silence limit is excluded, and the limit outlasts that" {
  var desk = Desk(1, 2)
  desk.set_silence_limit(0, 30)
  expect send(edit desk, 0, 1, :quote(bid_a)) == :applied and desk.advance_to(20) == []
  expect send(edit desk, 0, 2, :heartbeat) == :applied and desk.next_due() == 50
  expect desk.advance_to(49) == [] and send(edit desk, 0, 2, :heartbeat) == :stale
  expect desk.advance_to(50) == [silence(50, 0)]
  expect desk.is_excluded(0) and shows(desk, []) and desk.next_due() is none

  expect send(edit desk, 0, 3, :heartbeat) == :awaiting_resend and desk.advance_to(500) == []
  expect send(edit desk, 0, 3, :resend([bid_a])) == :applied and desk.next_due() == 530
  desk.reset_source(0)
  expect desk.advance_to(600) == []
  expect send(edit desk, 0, 1, :resend([bid_a])) == :applied and desk.next_due() == 630

  expect desk.advance_to(620) == []
  desk.set_silence_limit(0, 5)
  expect desk.next_due() == 625
  desk.set_silence_limit(0, none)
  expect desk.next_due() is none
}

test "a limit can run out at the largest time, but not past it" {
  var desk = Desk(1, 2)
  expect desk.advance_to(1) == []
  desk.set_silence_limit(0, Int.max_value())
  desk.set_silence_limit(1, Int.max_value() - 1)
  expect desk.advance_to(Int.max_value()) == [silence(Int.max_value(), 1)]
  expect not desk.is_excluded(0) and desk.next_due() is none
}

test "a quote lapses at its time, which uses no message number" {
  var desk = Desk(1, 2)
  expect send_timed(edit desk, 0, 1, :quote(until(100, bid_a))) == :applied
  expect send(edit desk, 1, 1, :quote(bid_a)) == :applied
  _ = desk.take_changes()
  expect desk.next_due() == 100
  expect desk.advance_to(99) == [] and desk.take_changes() == []
  expect desk.advance_to(100) == [lapse(100, 0, bid_a)] and desk.next_due() is none
  expect desk.take_changes()
    == [Change { route: 0, side: :bid, position: 0, row: Row { price: 2400, tonnes: 70_000 } }]

  expect desk.advance_to(50) == [] and desk.now() == 100
  expect send_timed(edit desk, 0, 1, :quote(until(900, bid_a))) == :stale
  expect send(edit desk, 0, 2, :withdrawal(1)) == :applied and desk.take_changes() == []
}

test "a quote lapses whether it's visible or in reserve" {
  bids = List.filled_by(9, n => bid(u64(n + 1), 2401 + n, 1000))
  deep_until = each(20, 5)
  var resent = bids.map(quote => TimedQuote { quote })
  resent[0].until = deep_until
  resent[8].until = 10

  var desk = Desk(1, 2)
  expect send_timed(edit desk, 0, 1, :resend(resent)) == :applied
  if deep_until == 5 {
    _ = desk.take_changes()
    expect desk.advance_to(5) == [lapse(5, 0, bids[0])] and desk.take_changes() == []
  }

  expect desk.advance_to(10) == [lapse(10, 0, bids[8])]
  expect shows(desk, if deep_until == 5 { bids[1..8].reversed() } else { bids[..8].reversed() })
}

test "a quote has only its own lapse time, and isn't reported if it goes another way" {
  var desk = Desk(1, 2)
  events: List<TimedEvent> = [
    :quote(until(100, bid_a)),
    :quote(until(200, bid_a)),
    :quote(until(100, bid_b)),
    :quote(until(none, bid_b)),
    :quote(until(100, bid_c)),
    :withdrawal(3),
  ]

  for at, event in events {
    expect send_timed(edit desk, 0, u64(at + 1), event) == :applied
  }

  expect desk.next_due() == 200 and desk.advance_to(150) == [] and shows(desk, [bid_b, bid_a])
  expect send_timed(edit desk, 0, 7, :quote(until(150, bid_b))) == :applied and shows(desk, [bid_a])

  resend = TimedEvent.resend([until(300, bid_a), until(none, bid_c), until(-1, bid_c)])
  expect send_timed(edit desk, 0, 7, resend) == :applied
  expect shows(desk, [bid_a]) and desk.next_due() == 300

  bad = Quote { ..bid_b, route: 1 }
  expect send_timed(edit desk, 0, 8, :quote(until(0, bad))) == :excluded(:unknown_route(bad))
  expect desk.next_due() is none and desk.advance_to(300) == []
}

test "a plain message ends the lapse time of a quote that it replaces" {
  var desk = Desk(1, 2)
  expect send_timed(edit desk, 0, 1, :quote(until(100, bid_a))) == :applied
  expect send(edit desk, 0, 2, each(Event.quote(bid_a), :resend([bid_a]))) == :applied
  expect desk.next_due() is none and desk.advance_to(100) == [] and shows(desk, [bid_a])
}

test "a late quote's own tonnage has to be in range" {
  var desk = Desk(1, 2)
  late = until(0, Quote { ..bid_a, tonnes: each(-1, max_tonnes + 1) })
  expect send_timed(edit desk, 0, 1, each(TimedEvent.quote(late), :resend([late])))
    == :excluded(:bad_tonnes(late.quote))
}

test "a quote that lapses is reported whole, however large its numbers are" {
  quote = Quote {
    id: u64.max_value(),
    route: 16_384,
    side: each(Side.all),
    price: each(max_price, -max_price),
    tonnes: max_tonnes,
  }

  var desk = Desk(16_385, 2)
  expect send_timed(edit desk, 1, 1, :quote(until(1, quote))) == :applied
  expect desk.advance_to(9) == [lapse(1, 1, quote)]
}

test "reports come by time, then lapses by source and id, and then silences" {
  sent = [
    [until(30, bid_a), until(31, bid_b), until(10, bid_c)],
    [until(30, bid_b), until(30, bid_a), until(40, bid_c)],
  ]

  messages = List.filled_by(6, n => TimedMessage {
    source: n / 3,
    number: u64(n % 3 + 1),
    event: :quote(sent[n / 3][n % 3]),
  })

  var desk = Desk(1, 2), expiries = List<Expiry>()
  desk.set_silence_limit(0, 30)
  is_batch = each(false, true)
  if is_batch {
    expect desk.receive_all_timed(messages) == List.filled(6, Outcome.applied)
  } else {
    for message in messages { expect desk.receive_timed(message) == :applied }
  }

  for time in each(1, 100)..=100 { expiries.append(desk.advance_to(time)) }
  expect expiries == [
    lapse(10, 0, bid_c),
    lapse(30, 0, bid_a),
    lapse(30, 1, bid_a),
    lapse(30, 1, bid_b),
    silence(30, 0),
    lapse(40, 1, bid_c),
  ]

  expect shows(desk, []) and desk.is_excluded(0) and not desk.is_excluded(1)
}

test "a quote can lapse at the largest time, and a source that never sent can fall silent" {
  largest = Int.max_value()
  var desk = Desk(1, 2)
  expect desk.advance_to(1000) == []
  desk.set_silence_limit(0, largest)
  desk.set_silence_limit(1, 5)
  expect send_timed(edit desk, 0, 1, :quote(until(largest, bid_a))) == :applied
  expect desk.next_due() == 1005
  expect desk.advance_to(largest) == [silence(1005, 1), lapse(largest, 0, bid_a)]
  expect not desk.is_excluded(0) and desk.next_due() is none
}

test "a source that falls silent straight after a resend needs a higher number" {
  var desk = Desk(1, 2)
  desk.set_silence_limit(0, 30)
  expect send(edit desk, 0, 3, :resend([bid_a])) == :applied
  expect desk.advance_to(30) == [silence(30, 0)]
  expect send(edit desk, 0, 3, :resend([bid_a])) == :stale and shows(desk, [])

  expect send(edit desk, 0, 4, :heartbeat) == :awaiting_resend
  expect send(edit desk, 0, 4, :resend([bid_a])) == :applied
  expect shows(desk, [bid_a]) and desk.next_due() == 60
}

test "advancing too far can't be undone, even by a reset" {
  var desk = Desk(1, 2)
  expect desk.advance_to(1_000_000) == []
  desk.reset_source(0)
  expect desk.advance_to(1000) == [] and desk.now() == 1_000_000

  resend = TimedEvent.resend([until(2000, bid_a), until(none, bid_b)])
  expect send_timed(edit desk, 0, 1, resend) == :applied
  expect shows(desk, [bid_b]) and desk.next_due() is none
}
