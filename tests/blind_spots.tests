// What the desk can't tell from its messages, and how README.md has the caller make up for it.

import ladders { Change, Desk, Event, Outcome, Row }
import random
import ./helpers { bid, bid_a, bid_b, bid_c, send, shows }

// Source 0 has sent A and a heartbeat. It may then have been disconnected and reconnected.
fn desk_before_restart(has_blip: Bool) -> Desk {
  var desk = Desk(1, 2)
  expect send(edit desk, 0, 1, :quote(bid_a)) == :applied
  expect send(edit desk, 0, 2, :heartbeat) == :applied
  if has_blip {
    desk.exclude_source(0)
    expect desk.reconnect_source(0)
  }

  desk
}

// The source has started again without A.
fn send_after_restart(edit desk: Desk) -> List<Outcome> {
  [
    send(edit desk, 0, 1, :resend([bid_b])),
    send(edit desk, 0, 2, :heartbeat),
    send(edit desk, 0, 3, :quote(bid_c)),
  ]
}

test "a restarted source's messages are only stale until they pass its old numbers" {
  var desk = desk_before_restart(each(false, true))
  expect send_after_restart(edit desk) == [:stale, :stale, :applied]
  expect not desk.is_excluded(0) and shows(desk, [bid_a, bid_c])
}

test "resetting a restarted source leaves just its new quotes" {
  var desk = desk_before_restart(each(false, true))
  desk.reset_source(0)
  expect send_after_restart(edit desk) == [:applied, :applied, :applied]
  expect shows(desk, [bid_b, bid_c])
}

// Source 0 has sent A, and a screen has been told of that and of its disconnect.
fn desk_with_line_down() -> Desk {
  var desk = Desk(1, 2)
  expect send(edit desk, 0, 1, :quote(bid_a)) == :applied and desk.take_changes().size == 1
  desk.exclude_source(0)
  expect desk.take_changes() == [Change { route: 0, side: :bid, position: 0, row: none }]
  desk
}

test "a reconnect shows a quote whose withdrawal was lost, until the next message" {
  var desk = desk_with_line_down()
  expect desk.reconnect_source(0) and shows(desk, [bid_a])
  expect send(edit desk, 0, 3, :quote(bid_c)) == :excluded(:gap) and shows(desk, [])
}

test "a quote whose withdrawal was lost stays off the screen if the changes wait for the next message" {
  var desk = desk_with_line_down()
  expect desk.reconnect_source(0) and send(edit desk, 0, 3, :quote(bid_c)) == :excluded(:gap)
  expect desk.take_changes() == []
}

test "if nothing was lost, the old quotes come back with the next message" {
  var desk = desk_with_line_down()
  expect desk.reconnect_source(0) and send(edit desk, 0, 2, :quote(bid_c)) == :applied
  expect desk.take_changes() == [
    Change { route: 0, side: :bid, position: 0, row: Row { price: 2400, tonnes: 70_000 } },
    Change { route: 0, side: :bid, position: 1, row: Row { price: 2390, tonnes: 30_000 } },
  ]
}

// Takes README.md's steps for a message on a line that has come back. Returns false if the caller
// has to take them again for the next one.
fn resume(edit desk: Desk, number: u64, take event: Event) -> Bool {
  _ = desk.reconnect_source(0)
  if send(edit desk, 0, number, event) != :stale { return true }
  desk.exclude_source(0)
  false
}

test "README.md's steps bring back the source's true quotes, or none" (seed: u32) {
  var rng = random.new(seed)
  var desk = Desk(1, 2)
  var quotes = [bid_a, bid_b, bid_c].sorted_by(q => -q.price)
  var number: u64 = 1
  expect send(edit desk, 0, number, :resend(quotes)) == :applied
  desk.exclude_source(0)

  // Each message that's lost while the line is down withdraws a quote.
  lost = rng.below(3)
  for _ in 0..lost { quotes.remove(rng.below(quotes.size)) }
  number += u64(lost)

  // The source may repeat itself before it sends anything new.
  for _ in 0..rng.below(3) {
    expect not resume(edit desk, 1, :heartbeat) and shows(desk, [])
  }

  event: Event = match rng.below(4) {
    0 => :heartbeat
    1 => :withdrawal(quotes.remove(0).id)
    2 => :resend(quotes)
    else => {
      quotes.push(bid(4, 2300, 5))
      :quote(bid(4, 2300, 5))
    }
  }

  is_whole = lost == 0 or event is :resend(_)
  expect resume(edit desk, number + 1, event) and desk.is_excluded(0) != is_whole
  expect shows(desk, if is_whole { quotes } else { [] })
}

test "a snapshot that arrives after a disconnect brings its source back" {
  var desk = desk_with_line_down()
  expect send(edit desk, 0, 1, :resend([bid_a])) == :applied
  expect not desk.is_excluded(0) and shows(desk, [bid_a])
}

test "if a snapshot on its way is dropped, the source stays out until it's reconnected" {
  var desk = desk_with_line_down()
  expect desk.is_excluded(0) and shows(desk, [])
  expect desk.reconnect_source(0) and shows(desk, [bid_a])
}
