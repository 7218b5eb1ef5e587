// The terms for lapse times and silence, and for what falls due as the time advances.

part of desk

// When the source's live quote with this id lapses, if it has such a quote and it ever does.
pub spec fn Desk.lapse_time(self, source: Int, id: u64) -> Int? {
  if @sources.get(source) is some(found) { found.live.lapses.time_of(id) } else { none }
}

spec fn Source.lapses_by(self, id: u64, time: Int) -> Bool {
  @live.lapses.time_of(id) is some(until) and until <= time
}

// The same event, with its lapse times left out.
pub spec fn untimed(event: TimedEvent) -> Event {
  match event {
    :quote(timed) => :quote(timed.quote)
    :withdrawal(id) => :withdrawal(id)
    :resend(resent) => :resend(resent.map(timed => timed.quote))
    :heartbeat => :heartbeat
  }
}

// The quote that an event stores for an id, if it arrives at that time.
pub spec fn stored_by(event: TimedEvent, id: u64, now: Int) -> TimedQuote? {
  match event {
    :quote(timed) => if timed.quote.id == id { if_firm(timed, now) } else { none }
    :resend(resent) => last_stored(resent, id, now)
    :withdrawal(_) | :heartbeat => none
  }
}

spec fn last_stored(resent: [TimedQuote], id: u64, now: Int) -> TimedQuote? {
  last = resent.last() else return none
  if last.quote.id == id {
    if_firm(last, now)
  } else {
    last_stored(resent[..resent.size - 1], id, now)
  }
}

spec fn if_firm(timed: TimedQuote, now: Int) -> TimedQuote? {
  if timed.quote.tonnes == 0 or (timed.until is some(until) and now >= until) {
    none
  } else {
    timed
  }
}

// The source is in good standing, and by that time its silence has reached its limit.
spec fn Source.falls_silent_by(self, time: Int) -> Bool {
  not @sequence.is_excluded and @reaches_limit_by(time)
}

spec fn Source.reaches_limit_by(self, time: Int) -> Bool {
  @silence_limit is some(limit) and time - @silent_since >= limit
}

// Its limit and the start of its silence are the same.
spec fn has_same_deadline(before: Source, after: Source) -> Bool {
  after.silence_limit == before.silence_limit and after.silent_since == before.silent_since
}

spec fn keeps_limits(before: Desk, after: Desk) -> Bool {
  after.sources.size == before.sources.size and every source in 0..after.sources.size {
    after.sources[source].silence_limit == before.sources[source].silence_limit
  }
}

spec fn keeps_silences(before: Desk, after: Desk) -> Bool {
  after.sources.size == before.sources.size and every source in 0..after.sources.size {
    after.sources[source].silent_since == before.sources[source].silent_since
  }
}

// Says whether this would be reported if the time ran on, with no other calls.
pub spec fn Desk.is_pending(self, expiry: Expiry) -> Bool {
  source = @sources.get(expiry.source) else return false
  not source.falls_silent_by(expiry.time - 1) and match expiry.cause {
    :lapse(quote) => quote_in(source.live.quotes, quote.id) == quote
      and source.live.lapses.time_of(quote.id) == expiry.time
    :silence => source.falls_silent_by(expiry.time)
  }
}

// Reports go by time. Then lapses come first, by source and id, and then silences, by source.
pub spec fn precedes(a: Expiry, b: Expiry) -> Bool {
  if a.time != b.time { return a.time < b.time }
  match (a.cause, b.cause) {
    (:lapse(x), :lapse(y)) => a.source < b.source or (a.source == b.source and x.id < y.id)
    (:lapse(_), :silence) => true
    (:silence, :lapse(_)) => false
    (:silence, :silence) => a.source < b.source
  }
}

pub spec fn are_in_order(expiries: [Expiry]) -> Bool {
  every j in 0..expiries.size {
    every i in 0..j { precedes(expiries[i], expiries[j]) }
  }
}

// What becomes of a source by that time. It's only excluded if its silence reaches its limit, and
// otherwise it loses just the quotes whose lapse times have come, whether they're live or parked.
spec fn is_advanced(before: Source, after: Source, time: Int) -> Bool {
  has_same_numbers(before, after)
    and has_same_deadline(before, after)
    and keeps_firm_parked(before, after, time)
    and after.sequence.is_excluded == (before.sequence.is_excluded or before.falls_silent_by(time))
    and every id: u64 {
      if before.falls_silent_by(time) or before.lapses_by(id, time) {
        after.live.quotes.contents().get(id) is none
      } else {
        keeps_quote(before.live, after.live, id)
      }
    }
}
