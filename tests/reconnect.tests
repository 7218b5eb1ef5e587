// Examples of undoing a disconnect, as a caller sees it.

import ladders { Change, Desk, Event, Message, Quote, Row, TimedEvent }
import ./helpers { bid, bid_a, bid_b, bid_c, lapse, send, send_timed, shows, silence, until }

// Source 0 has sent A as message 1, and has then been disconnected.
fn disconnected_desk() -> Desk {
  var desk = Desk(1, 2)
  expect send(edit desk, 0, 1, :quote(bid_a)) == :applied
  desk.exclude_source(0)
  desk
}

test "a reconnect brings a source's quotes back, and uses no message number" {
  var desk = Desk(1, 2)
  expect send(edit desk, 0, 1, :quote(bid_a)) == :applied
  expect send(edit desk, 0, 2, :quote(bid_b)) == :applied
  expect send(edit desk, 1, 1, :quote(bid_a)) == :applied
  desk.exclude_source(0)
  _ = desk.take_changes()

  expect desk.reconnect_source(0) and not desk.is_excluded(0)
  expect desk.take_changes() == [
    Change { route: 0, side: :bid, position: 0, row: Row { price: 2410, tonnes: 50_000 } },
    Change { route: 0, side: :bid, position: 1, row: Row { price: 2400, tonnes: 140_000 } },
  ]

  expect send(edit desk, 0, 2, :quote(bid_b)) == :stale
  expect send(edit desk, 0, 3, :withdrawal(2)) == :applied
  expect desk.ladder(0, :bid) == [Row { price: 2400, tonnes: 140_000 }]
}

test "quotes in reserve come back too, even after a second disconnect" {
  bids = List.filled_by(9, n => bid(u64(n + 1), 2401 + n, 1000))
  var desk = Desk(1, 2)
  expect send(edit desk, 0, 1, :resend(bids)) == :applied
  _ = desk.take_changes()
  desk.exclude_source(0)
  desk.exclude_source(0)

  expect desk.reconnect_source(0) and desk.take_changes() == []
  expect not desk.reconnect_source(0)
  expect send(edit desk, 0, 2, :withdrawal(9)) == :applied and shows(desk, bids[..8].reversed())
}

test "a quote keeps its lapse time, and stays gone unreported if that has come" {
  var desk = Desk(1, 2)
  expect send_timed(edit desk, 0, 1, :quote(until(100, bid_a))) == :applied
  expect send_timed(edit desk, 0, 2, :quote(until(50, bid_b))) == :applied
  desk.exclude_source(0)
  expect desk.next_due() is none and desk.advance_to(each(50, 99)) == []

  expect desk.reconnect_source(0) and shows(desk, [bid_a]) and desk.next_due() == 100
  expect desk.advance_to(100) == [lapse(100, 0, bid_a)]
}

test "each disconnected source's quotes lapse unreported, until it's reconnected" {
  var desk = Desk(1, 2)
  expect send_timed(edit desk, 0, 1, :quote(until(50, bid_a))) == :applied
  expect send(edit desk, 0, 2, :quote(bid_b)) == :applied
  expect send_timed(edit desk, 1, 1, :quote(until(80, bid_c))) == :applied
  for source in 0..2 { desk.exclude_source(source) }
  expect desk.advance_to(60) == []

  expect desk.reconnect_source(1) and shows(desk, [bid_c]) and desk.next_due() == 80
  expect desk.advance_to(90) == [lapse(80, 1, bid_c)]
  expect desk.reconnect_source(0) and shows(desk, [bid_b]) and desk.next_due() is none
}

test "the few quotes that outlast a disconnect can still be withdrawn, replaced or lapse" {
  bids = List.filled_by(1000, n => bid(u64(n + 1), 2401 + n, 5))
  var desk = Desk(1, 2)
  for quote in bids {
    expect send_timed(edit desk, 0, quote.id, :quote(until(Int(quote.id), quote))) == :applied
  }

  desk.exclude_source(0)
  expect desk.advance_to(997) == [] and desk.reconnect_source(0)
  expect shows(desk, bids[997..].reversed()) and desk.next_due() == 998

  plain = bid(999, 2400, 5)
  expect send(edit desk, 0, 1001, :withdrawal(998)) == :applied
  expect send(edit desk, 0, 1002, :quote(plain)) == :applied
  expect desk.advance_to(2000) == [lapse(1000, 0, bids[999])] and shows(desk, [plain])
}

test "a line that keeps dropping doesn't hide a dead source" {
  var desk = Desk(1, 2)
  desk.set_silence_limit(0, 30)
  expect send(edit desk, 0, 1, :quote(bid_a)) == :applied and desk.advance_to(29) == []
  desk.exclude_source(0)
  expect desk.reconnect_source(0) and shows(desk, [bid_a]) and desk.next_due() == 30

  expect desk.advance_to(58) == [silence(30, 0)]
  desk.exclude_source(0)
  expect not desk.reconnect_source(0) and shows(desk, [])
}

test "silence runs on during a disconnect, and a heartbeat in order ends it" {
  var desk = Desk(1, 2)
  desk.set_silence_limit(0, 30)
  expect send(edit desk, 0, 1, :quote(bid_a)) == :applied and desk.advance_to(20) == []
  desk.exclude_source(0)
  expect desk.next_due() is none and desk.advance_to(30) == [] and not desk.reconnect_source(0)
  expect send(edit desk, 0, 1, :heartbeat) == :stale and not desk.reconnect_source(0)

  expect desk.advance_to(40) == [] and send(edit desk, 0, 2, :heartbeat) == :awaiting_resend
  expect desk.advance_to(69) == []
  expect desk.reconnect_source(0) and shows(desk, [bid_a]) and desk.next_due() == 70
}

test "setting or removing the limit lets a source that was silent too long be reconnected" {
  var desk = Desk(1, 2)
  desk.set_silence_limit(0, 30)
  expect send(edit desk, 0, 1, :quote(bid_a)) == :applied
  desk.exclude_source(0)
  expect desk.advance_to(100) == [] and not desk.reconnect_source(0)
  desk.set_silence_limit(0, 30)
  expect desk.advance_to(110) == [] and desk.reconnect_source(0) and desk.next_due() == 130

  desk.exclude_source(0)
  expect desk.advance_to(500) == [] and not desk.reconnect_source(0)
  desk.set_silence_limit(0, none)
  expect desk.reconnect_source(0) and shows(desk, [bid_a]) and desk.next_due() is none
}

test "a limit that would run out past the largest time never stops a reconnect" {
  var desk = Desk(1, 2)
  expect desk.advance_to(1000) == []
  desk.set_silence_limit(0, Int.max_value())
  expect send(edit desk, 0, 1, :quote(bid_a)) == :applied
  desk.exclude_source(0)
  expect desk.advance_to(Int.max_value()) == []
  expect desk.reconnect_source(0) and shows(desk, [bid_a]) and desk.next_due() is none
}

test "a source whose limit ran out while it was disconnected stays excluded" {
  var desk = Desk(1, 2)
  desk.set_silence_limit(0, 30)
  expect send(edit desk, 0, 1, :quote(bid_a)) == :applied and desk.advance_to(20) == []
  desk.exclude_source(0)
  expect desk.advance_to(200) == []
  expect not desk.reconnect_source(0) and shows(desk, []) and desk.next_due() is none
}

test "a source that fell silent can't be reconnected, even without its limit" {
  var desk = Desk(1, 2)
  desk.set_silence_limit(0, 30)
  expect send(edit desk, 0, 1, :quote(bid_a)) == :applied
  expect desk.advance_to(30) == [silence(30, 0)]
  desk.set_silence_limit(0, each(some(30), none))
  expect not desk.reconnect_source(0)
  desk.exclude_source(0)
  expect not desk.reconnect_source(0) and desk.is_excluded(0) and shows(desk, [])
}

test "a resend leaves no disconnect to undo" {
  var desk = disconnected_desk()
  expect send(edit desk, 0, each(2, 1), :resend([bid_b])) == :applied
  expect not desk.reconnect_source(0) and shows(desk, [bid_b])
  desk.exclude_source(0)
  expect desk.reconnect_source(0) and shows(desk, [bid_b])
}

test "a reset leaves no disconnect to undo, for just that source" {
  var desk = Desk(1, 2)
  expect send(edit desk, 0, 1, :quote(bid_a)) == :applied
  expect send(edit desk, 1, 1, :quote(bid_b)) == :applied
  for source in 0..2 { desk.exclude_source(source) }
  desk.reset_source(0)

  expect not desk.reconnect_source(0) and desk.reconnect_source(1)
  expect shows(desk, [bid_b]) and desk.is_excluded(0) and not desk.is_excluded(1)
}

test "resetting a source in good standing leaves nothing to undo, and nothing due" {
  var desk = Desk(1, 2)
  desk.set_silence_limit(0, 30)
  expect send_timed(edit desk, 0, 1, :quote(until(20, bid_a))) == :applied
  desk.reset_source(0)
  expect not desk.reconnect_source(0) and desk.next_due() is none and desk.advance_to(100) == []
  desk.exclude_source(0)
  expect not desk.reconnect_source(0)

  expect send(edit desk, 0, 1, :resend([bid_a])) == :applied
  expect shows(desk, [bid_a]) and desk.next_due() == 130
}

test "reconnecting a source in good standing doesn't restart its silence" {
  var desk = Desk(1, 2)
  desk.set_silence_limit(0, 30)
  expect desk.advance_to(20) == []
  expect not desk.reconnect_source(0) and desk.next_due() == 30
}

test "a disconnect and a reconnect don't close an earlier gap" {
  var desk = Desk(1, 2)
  expect send(edit desk, 0, 1, :quote(bid_a)) == :applied
  expect send(edit desk, 0, 3, :heartbeat) == :excluded(:gap)
  desk.exclude_source(0)
  expect not desk.reconnect_source(0) and desk.is_excluded(0) and shows(desk, [])
}

test "a source that missed a message while it was disconnected has to resend" {
  var desk = disconnected_desk()
  (number, event) = each(
    (2, TimedEvent.withdrawal(1)),
    (2, TimedEvent.quote(until(100, bid_b))),
    (3, TimedEvent.heartbeat),
  )
  expect send_timed(edit desk, 0, u64(number), event) == :awaiting_resend

  // Neither a heartbeat that follows on nor another disconnect makes up for it.
  expect send(edit desk, 0, u64(number + 1), :heartbeat) == :awaiting_resend
  desk.exclude_source(0)
  expect not desk.reconnect_source(0) and desk.is_excluded(0) and shows(desk, [])
  expect send(edit desk, 0, 4, :resend([bid_b])) == :applied and shows(desk, [bid_b])
}

test "a refused resend counts as a missed message" {
  var desk = disconnected_desk()
  bad = Quote { ..bid_b, route: 1 }
  expect send(edit desk, 0, each(1, 2, 9), :resend([bad])) == :excluded(:unknown_route(bad))
  expect not desk.reconnect_source(0) and desk.is_excluded(0) and shows(desk, [])
}

test "stale messages, and heartbeats that come in order, don't stop a reconnect" {
  numbered: List<(u64, Event)> = [
    (1, :withdrawal(1)),
    (2, :heartbeat),
    (3, :heartbeat),
    (2, :resend([])),
  ]

  var desk = disconnected_desk()
  expect desk.receive_all(numbered.map(((number, event)) => Message { source: 0, number, event }))
    == [:stale, :awaiting_resend, :awaiting_resend, :stale]
  expect desk.reconnect_source(0) and send(edit desk, 0, 3, :heartbeat) == :stale
  expect send(edit desk, 0, 4, :quote(bid_b)) == :applied and shows(desk, [bid_b, bid_a])
}

test "a source that has sent nothing can be reconnected, and still begins at 1" {
  var desk = Desk(1, 2)
  desk.exclude_source(0)
  expect desk.reconnect_source(0) and send(edit desk, 0, 1, :quote(bid_a)) == :applied
}
