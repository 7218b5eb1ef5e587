// The mistakes of a caller's own that make the desk panic.

import ladders { Desk, Message, TimedMessage }
import sim
import tasks

// Says whether the call panics on a new desk of one route and two sources.
fn panics(call: concurrent fn(edit Desk)) -> Bool {
  sim.allow_panics(1)
  tasks.isolated(() => {
    var desk = Desk(1, 2)
    call(edit desk)
    false
  }) catch _ {
    true
  }
}

fn heartbeat(source: Int) -> Message { Message { source, number: 1, event: :heartbeat } }

fn timed_heartbeat(source: Int) -> TimedMessage {
  TimedMessage { source, number: 1, event: :heartbeat }
}

test "asking for a ladder panics just if the route is unknown" {
  route = each(-1..=1)
  expect panics((edit desk) => { _ = desk.ladder(route, :bid) }) == (route != 0)
}

test "a call about a source panics just if the source is unknown" {
  source = each(-1..=2)
  is_unknown = source is -1 | 2
  expect is_unknown == match each(0..7) {
    0 => panics((edit desk) => { _ = desk.receive(heartbeat(source)) })
    1 => panics((edit desk) => { _ = desk.receive_timed(timed_heartbeat(source)) })
    2 => panics((edit desk) => { _ = desk.is_excluded(source) })
    3 => panics((edit desk) => desk.exclude_source(source))
    4 => panics((edit desk) => desk.reset_source(source))
    5 => panics((edit desk) => { _ = desk.reconnect_source(source) })
    else => panics((edit desk) => desk.set_silence_limit(source, 1))
  }
}

test "a batch with an unknown source panics" {
  batch = [0, each(-1, 2)].map(heartbeat)
  expect panics((edit desk) => { _ = desk.receive_all(batch) })
}

test "a timed batch with an unknown source panics" {
  batch = [0, each(-1, 2)].map(timed_heartbeat)
  expect panics((edit desk) => { _ = desk.receive_all_timed(batch) })
}

test "a silence limit below 1 panics" {
  limit = each(0, -1, Int.min_value())
  expect panics((edit desk) => desk.set_silence_limit(0, limit))
}
