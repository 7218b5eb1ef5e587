// What the desk can't tell from its messages, and how README.md has the caller make up for it.

import ladders { Desk, Outcome }
import ./helpers { bid_a, bid_b, bid_c, send, shows }

// Source 0 has sent A and a heartbeat. It may then have been disconnected and reconnected.
fn desk_before_restart(has_blip: Bool) -> Desk {
  var desk = Desk(1, 2)
  expect send(edit desk, 0, 1, :quote(bid_a)) == :applied
  expect send(edit desk, 0, 2, :heartbeat) == :applied
  if has_blip {
    desk.exclude_source(0)
    expect desk.reconnect_source(0)
  }

  desk
}

// The source has started again without A.
fn send_after_restart(edit desk: Desk) -> List<Outcome> {
  [
    send(edit desk, 0, 1, :resend([bid_b])),
    send(edit desk, 0, 2, :heartbeat),
    send(edit desk, 0, 3, :quote(bid_c)),
  ]
}

test "a restarted source's messages are only stale until they pass its old numbers" {
  var desk = desk_before_restart(each(false, true))
  expect send_after_restart(edit desk) == [:stale, :stale, :applied]
  expect not desk.is_excluded(0) and shows(desk, [bid_a, bid_c])
}

test "resetting a restarted source leaves just its new quotes" {
  var desk = desk_before_restart(each(false, true))
  desk.reset_source(0)
  expect send_after_restart(edit desk) == [:applied, :applied, :applied]
  expect shows(desk, [bid_b, bid_c])
}
