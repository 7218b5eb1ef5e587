// Messages whose quotes may have lapse times. Each is applied as a plain message, and then the
// times of the quotes that it stored are recorded.

part of desk

// Does the same as `receive`, but the message's quotes may have lapse times. One that arrives at or
// after its lapse time is treated like one for 0 tonnes.
pub fn Desk.receive_timed(edit self, message: TimedMessage) -> Outcome {
  require 0 <= message.source < @source_count()

  spec source = message.source
  spec plain = Message { source, number: message.number, event: untimed(message.event) }

  // Lapse times make no difference to which messages count, or to who is excluded.
  claim follows_message_rules(old self, self, plain, result) and @is_stale(plain)

  // A quote that it stores has just its own lapse time, and one that it leaves alone keeps its own.
  claim if result == :applied {
    every id: u64 {
      stored = stored_by(message.event, id, @now())
      if affects(plain.event, id) {
        @live_quote(source, id) == stored?.quote and @lapse_time(source, id) == stored?.until
      } else {
        keeps_quote((old @sources)[source].live, @sources[source].live, id)
      }
    }
  }

  event = plain_event(message.event, @time, @route_count())
  outcome = @receive(Message { source: message.source, number: message.number, event })
  if outcome is :applied {
    record_lapses(edit @sources[message.source].live.lapses, message.event, @time)
  }

  outcome
}

// Calls `receive_timed` on each message in turn, and returns their outcomes. If any of them is from
// a source that the desk doesn't have, it panics before it applies one.
pub fn Desk.receive_all_timed(edit self, messages: [TimedMessage]) -> List<Outcome> {
  @check_sources(messages, message => message.source)
  var outcomes = List<Outcome>()
  for message in messages { outcomes.push(@receive_timed(message)) }
  outcomes
}

fn plain_event(event: TimedEvent, now: Int, route_count: Size) -> Event {
  claim (result is :resend(_)) == (event is :resend(_))
  claim is_in_range(result, route_count) == is_in_range(untimed(event), route_count)
  claim every id: u64 { affects(result, id) == affects(untimed(event), id) }
  claim if is_in_range(result, route_count) {
    every id: u64 {
      quote_after(result, id, none) == stored_by(event, id, now)?.quote
    }
  }

  match event {
    :quote(timed) => :quote(plain_quote(timed, now, route_count))
    :withdrawal(id) => :withdrawal(id)
    :resend(resent) => :resend(plain_quotes(resent, now, route_count))
    :heartbeat => :heartbeat
  }
}

fn plain_quotes(resent: [TimedQuote], now: Int, route_count: Size) -> List<Quote> {
  claim result.size == resent.size
  claim every at in 0..resent.size {
    fits(result[at], route_count) == fits(resent[at].quote, route_count)
  }

  claim if result.all(quote => fits(quote, route_count)) {
    every id: u64 {
      last_with_id(result, id) == last_stored(resent, id, now)?.quote
    }
  }

  plain = resent.map(timed => plain_quote(timed, now, route_count))
  prove every id: u64 {
    if plain.all(quote => fits(quote, route_count)) {
      last_with_id(plain, id) == last_stored(resent, id, now)?.quote
    }
  } by {
    same_quote_is_stored(plain, resent, id, now)
  }

  plain
}

// A quote that's out of range stays as it was sent, so that it's refused even if it's late.
fn plain_quote(timed: TimedQuote, now: Int, route_count: Size) -> Quote {
  if not is_late(timed, now) { return timed.quote }
  _ = placement_of(timed.quote, route_count) catch _ { return timed.quote }
  Quote { ..timed.quote, tonnes: 0 }
}

fn is_late(timed: TimedQuote, now: Int) -> Bool { timed.until is some(until) and until <= now }

fn record_lapses(edit lapses: Lapses, event: TimedEvent, now: Int) {
  proved require every id: u64 {
    if affects(untimed(event), id) { lapses.time_of(id) is none }
  }

  claim every id: u64 {
    lapses.time_of(id)
      == if affects(untimed(event), id) {
        stored_by(event, id, now)?.until
      } else {
        (old lapses).time_of(id)
      }
  }

  match event {
    :quote(timed) => record_lapse(edit lapses, timed, now)
    :resend(resent) => {
      for at, timed in resent {
        invariant every id: u64 {
          lapses.time_of(id) == last_stored(resent[..at], id, now)?.until
        }

        record_lapse(edit lapses, timed, now)
      }
    }
    :withdrawal(_) | :heartbeat => {}
  }
}

fn record_lapse(edit lapses: Lapses, timed: TimedQuote, now: Int) {
  if timed.until is some(until) and not is_late(timed, now) and timed.quote.tonnes != 0 {
    lapses.put(timed.quote.id, until)
  } else {
    lapses.remove(timed.quote.id)  // The same resend may have had this id before.
  }
}
