// Messages whose quotes may have lapse times. Each is applied as a plain message, and then the
// times of the quotes that it stored are recorded.

part of desk

// Does the same as `receive`, but the message's quotes may have lapse times. One that arrives at or
// after its lapse time is treated like one for 0 tonnes.
pub fn Desk.receive_timed(edit self, message: TimedMessage) -> Outcome {
  require 0 <= message.source < @source_count()

  event = plain_event(message.event, @time, @route_count())
  outcome = @receive(Message { source: message.source, number: message.number, event })
  if outcome is :applied {
    record_lapses(edit @sources[message.source].lapses, message.event, @time)
  }

  outcome
}

// Calls `receive_timed` on each message in turn, and returns their outcomes.
pub fn Desk.receive_all_timed(edit self, messages: [TimedMessage]) -> List<Outcome> {
  require messages.all(message => 0 <= message.source < @source_count())

  var outcomes = List<Outcome>()
  for message in messages { outcomes.push(@receive_timed(message)) }
  outcomes
}

fn plain_event(event: TimedEvent, now: Int, route_count: Size) -> Event {
  match event {
    :quote(timed) => :quote(plain_quote(timed, now, route_count))
    :withdrawal(id) => :withdrawal(id)
    :resend(resent) => :resend(resent.map(timed => plain_quote(timed, now, route_count)))
    :heartbeat => :heartbeat
  }
}

// A quote that's out of range stays as it was sent, so that it's refused even if it's late.
fn plain_quote(timed: TimedQuote, now: Int, route_count: Size) -> Quote {
  if not is_late(timed, now) { return timed.quote }
  _ = placement_of(timed.quote, route_count) catch _ { return timed.quote }
  Quote { ..timed.quote, tonnes: 0 }
}

fn is_late(timed: TimedQuote, now: Int) -> Bool { timed.until is some(until) and until <= now }

fn record_lapses(edit lapses: Lapses, event: TimedEvent, now: Int) {
  match event {
    :quote(timed) => record_lapse(edit lapses, timed, now)
    :resend(resent) => {
      for timed in resent { record_lapse(edit lapses, timed, now) }
    }
    :withdrawal(_) | :heartbeat => {}
  }
}

fn record_lapse(edit lapses: Lapses, timed: TimedQuote, now: Int) {
  if timed.until is some(until) and not is_late(timed, now) and timed.quote.tonnes != 0 {
    lapses.put(timed.quote.id, until)
  } else {
    lapses.remove(timed.quote.id)  // The same resend may have had this id before.
  }
}
