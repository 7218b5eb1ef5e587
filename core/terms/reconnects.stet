// The terms for a disconnect that can be undone, and for the quotes that are parked meanwhile.

part of desk

// The source has a disconnect to undo, and its silence is short of its limit.
pub spec fn Desk.can_reconnect(self, source: Int) -> Bool {
  @is_parked(source) and not @sources[source].reaches_limit_by(@time)
}

// The source has a disconnect to undo, though its silence may stand in the way for now.
pub spec fn Desk.is_parked(self, source: Int) -> Bool {
  @sources.get(source) is some(found) and found.parked is not none
}

// The quote with this id that's kept from that disconnect, and its lapse time.
pub spec fn Desk.parked_quote(self, source: Int, id: u64) -> TimedQuote? {
  if @sources.get(source) is some(found) { found.parked_quote(id) } else { none }
}

spec fn Source.parked_quote(self, id: u64) -> TimedQuote? {
  parked = @parked else return none
  quote = quote_in(parked.quotes, id) else return none
  TimedQuote { quote, until: parked.lapses.time_of(id) }
}

// The source has a disconnect to undo just if it had before, and with the same quotes.
spec fn keeps_parked(before: Desk, after: Desk, source: Int) -> Bool {
  after.is_parked(source) == before.is_parked(source) and every id: u64 {
    after.parked_quote(source, id) == before.parked_quote(source, id)
  }
}

// The same, except that the quotes whose lapse times have come by that time are gone.
spec fn keeps_firm_parked(before: Source, after: Source, time: Int) -> Bool {
  (after.parked is none) == (before.parked is none) and every id: u64 {
    after.parked_quote(id)
      == if before.parked_quote(id) is some(had) { if_firm(had, time) } else { none }
  }
}
