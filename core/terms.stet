// The terms that the desk's claims use. None of this is compiled. It works out books and prices for
// itself, so that a slip in the code's own arithmetic can't hide in the claims too.

part of desk

// The source's live quote with this id, if it has one.
pub spec fn Desk.live_quote(self, source: Int, id: u64) -> Quote? {
  if @sources.get(source) is some(found) { quote_in(found.live.quotes, id) } else { none }
}

// The total tonnage of all sources' live quotes at one price.
pub spec fn Desk.tonnage_at(self, route: Int, side: Side, price: Int) -> Int {
  @sources.sum(source => quoted_at(source.live.quotes.contents(), route, side, price))
}

// The desks have the same routes and sources, and all but one source are just as they were.
spec fn differ_only_in(before: Desk, after: Desk, source: Int) -> Bool {
  after.books.size() == before.books.size()
    and after.sources.size == before.sources.size
    and every other in 0..after.sources.size {
      other == source or identical(after.sources[other], before.sources[other])
    }
}

// The message's number is no higher than the highest seen from its source, and it isn't the first
// resend with that highest number.
spec fn Desk.is_stale(self, message: Message) -> Bool {
  source = @sources.get(message.source) else return false
  source.sequence.highest is some(highest)
    and message.number <= highest
    and not is_first_resend_of_latest(source.sequence, message)
}

spec fn is_first_resend_of_latest(sequence: Sequence, message: Message) -> Bool {
  message.event is :resend(_)
    and sequence.highest == message.number
    and sequence.last_resend != message.number
}

// Every message that was stale still is.
spec fn keeps_stale(before: Desk, after: Desk) -> Bool {
  every message: Message {
    if before.is_stale(message) { after.is_stale(message) }
  }
}

// What `receive` and `receive_timed` both do, which is all but the quotes that a message stores.
spec fn follows_message_rules(
  before: Desk,
  after: Desk,
  message: Message,
  outcome: Outcome,
) -> Bool {
  before.is_outcome_of(message, outcome)
    and differ_only_in(before, after, message.source)
    and if outcome == :stale {
      identical(after, before)
    } else {
      is_recorded(before, after, message) and has_standing_after(before, after, message, outcome)
    }
}

// The next message from a source in good standing is applied, and so is any resend that isn't
// stale, unless a quote is out of range.
spec fn Desk.is_outcome_of(self, message: Message, outcome: Outcome) -> Bool {
  source = @sources.get(message.source) else return false
  is_resend = message.event is :resend(_)
  if @is_stale(message) { return outcome == :stale }
  if not is_resend and source.sequence.is_excluded { return outcome == :awaiting_resend }
  if not is_resend and not @is_next(message) { return outcome == :excluded(:gap) }
  if is_in_range(message.event, @route_count()) { return outcome == :applied }
  outcome is :excluded(reason) and reason != :gap
}

spec fn Desk.is_next(self, message: Message) -> Bool {
  source = @sources.get(message.source) else return false
  message.number == (source.sequence.highest else 0) + 1
}

// A new message's number is used up, and its source's silence starts again. Only a resend uses up a
// number for resends, and it does so even if it's refused.
spec fn is_recorded(before: Desk, after: Desk, message: Message) -> Bool {
  was = before.sources.get(message.source) else return false
  source = after.sources.get(message.source) else return false
  source.sequence.highest == message.number
    and source.sequence.last_resend
      == (if message.event is :resend(_) { some(message.number) } else { was.sequence.last_resend })
    and source.silent_since == after.time
}

// A new message that isn't applied leaves its source excluded, and one that's ignored changes no
// ladder. After any but the next heartbeat, there's no disconnect left to undo.
spec fn has_standing_after(before: Desk, after: Desk, message: Message, outcome: Outcome) -> Bool {
  source = after.sources.get(message.source) else return false
  source.sequence.is_excluded == (outcome != :applied)
    and (outcome == :applied or has_nothing(source.live.quotes.contents()))
    and (outcome != :awaiting_resend or identical(after.books, before.books))
    and if message.event is :heartbeat and before.is_next(message) {
      keeps_parked(before, after, message.source)
    } else {
      not after.is_parked(message.source)
    }
}

spec fn quote_in(quotes: Quotes, id: u64) -> Quote? {
  if quotes.contents().get(id) is some(placed) { quote_of(id, placed) } else { none }
}

spec fn quoted_at(contents: Contents, route: Int, side: Side, price: Int) -> Int {
  contents.entry_list().sum(entry => {
    quote = quote_of(entry.key, entry.value)
    if quote.route == route and quote.side == side and quote.price == price {
      quote.tonnes
    } else {
      0
    }
  })
}

// The quote that a placement stands for.
spec fn quote_of(id: u64, placed: Placement) -> Quote {
  is_bid = placed.book % 2 == 0
  Quote {
    id,
    route: placed.book / 2,
    side: if is_bid { :bid } else { :offer },
    price: if is_bid { -Int(placed.key) } else { placed.key },
    tonnes: placed.tonnes,
  }
}

pub spec fn is_better(side: Side, price: Int, other: Int) -> Bool {
  if side == :bid { price > other } else { price < other }
}

// Says whether all of an event's quotes are ones that a desk with this many routes can hold.
pub spec fn is_in_range(event: Event, route_count: Int) -> Bool {
  match event {
    :quote(quote) => fits(quote, route_count)
    :resend(quotes) => quotes.all(quote => fits(quote, route_count))
    :withdrawal(_) | :heartbeat => true
  }
}

spec fn fits(quote: Quote, route_count: Int) -> Bool {
  0 <= quote.route < route_count
    and -max_price <= quote.price <= max_price
    and 0 <= quote.tonnes <= max_tonnes
}

// The live quote that an id has after an event, given the one that it had before.
pub spec fn quote_after(event: Event, id: u64, before: Quote?) -> Quote? {
  match event {
    :quote(quote) => if quote.id == id { if_live(quote) } else { before }
    :withdrawal(withdrawn) => if withdrawn == id { none } else { before }
    :resend(quotes) => last_with_id(quotes, id)
    :heartbeat => before
  }
}

spec fn last_with_id(quotes: [Quote], id: u64) -> Quote? {
  last = quotes.last() else return none
  if last.id == id { if_live(last) } else { last_with_id(quotes[..quotes.size - 1], id) }
}

spec fn if_live(quote: Quote) -> Quote? {
  if quote.tonnes == 0 { none } else { quote }
}

// What one row of a ladder shows now.
pub spec fn Desk.row(self, route: Int, side: Side, position: Int) -> Row? {
  row_in(@books.shown(book_for(route, side)), side, position)
}

// What it showed when the changes were last taken, and so what a screen that applied them has.
pub spec fn Desk.reported_row(self, route: Int, side: Side, position: Int) -> Row? {
  row_in(@books.reported.get(book_for(route, side)) else Ladder {}, side, position)
}

// The changes from `start` on bring a screen up to date, and none is needless.
pub spec fn Desk.is_told_by(self, changes: [Change], start: Size) -> Bool {
  @are_needed(changes, start)
    and every book in 0..@books.size() { @are_complete(changes, start, book) }
}

// Each change has the row that's there now, which the screen doesn't have, and no row comes twice.
spec fn Desk.are_needed(self, changes: [Change], start: Size) -> Bool {
  every at in start..changes.size {
    change = changes[at]
    0 <= change.route < @route_count()
      and 0 <= change.position < depth
      and change.row == @row(change.route, change.side, change.position)
      and change.row != @reported_row(change.route, change.side, change.position)
      and every earlier in start..at {
        not is_for(changes[earlier], change.route, change.side, change.position)
      }
  }
}

// Each of the book's rows that differs from the screen's has a change.
spec fn Desk.are_complete(self, changes: [Change], start: Size, book: Int) -> Bool {
  (route, side) = (book / 2, if book % 2 == 0 { Side.bid } else { Side.offer })
  every position in 0..depth {
    @row(route, side, position) == @reported_row(route, side, position)
      or any at in start..changes.size { is_for(changes[at], route, side, position) }
  }
}

spec fn is_for(change: Change, route: Int, side: Side, position: Int) -> Bool {
  change.route == route and change.side == side and change.position == position
}

// The ladders and the sources are as they were, and the screen is now taken to match them.
spec fn is_reported(before: Desk, after: Desk) -> Bool {
  identical(after.sources, before.sources)
    and after.books.size() == before.books.size()
    and every book in 0..after.books.size() {
      after.books.shown(book) == before.books.shown(book)
        and after.books.reported.get(book) == after.books.shown(book)
    }
}

spec fn row_in(ladder: Ladder, side: Side, position: Int) -> Row? {
  key = ladder.keys.get(position) else return none
  if key == rows.vacant { return none }
  Row { price: if side == :bid { -Int(key) } else { key }, tonnes: ladder.tonnes[position] }
}

spec fn book_for(route: Int, side: Side) -> Int {
  2 * route + if side == :bid { 0 } else { 1 }
}

// When the source's live quote with this id lapses, if it has such a quote and it ever does.
pub spec fn Desk.lapse_time(self, source: Int, id: u64) -> Int? {
  if @sources.get(source) is some(found) { found.live.lapses.time_of(id) } else { none }
}

spec fn Source.lapses_by(self, id: u64, time: Int) -> Bool {
  @live.lapses.time_of(id) is some(until) and until <= time
}

// The source is in good standing, and by that time its silence has reached its limit.
spec fn Source.falls_silent_by(self, time: Int) -> Bool {
  not @sequence.is_excluded and @reaches_limit_by(time)
}

spec fn Source.reaches_limit_by(self, time: Int) -> Bool {
  @silence_limit is some(limit) and time - @silent_since >= limit
}

spec fn keeps_limits(before: Desk, after: Desk) -> Bool {
  after.sources.size == before.sources.size and every source in 0..after.sources.size {
    after.sources[source].silence_limit == before.sources[source].silence_limit
  }
}

spec fn keeps_silences(before: Desk, after: Desk) -> Bool {
  after.sources.size == before.sources.size and every source in 0..after.sources.size {
    after.sources[source].silent_since == before.sources[source].silent_since
  }
}

// Says whether the event replaces or withdraws any quote that has this id.
pub spec fn affects(event: Event, id: u64) -> Bool {
  match event {
    :quote(quote) => quote.id == id
    :withdrawal(withdrawn) => withdrawn == id
    :resend(_) => true
    :heartbeat => false
  }
}

// The same event, with its lapse times left out.
pub spec fn untimed(event: TimedEvent) -> Event {
  match event {
    :quote(timed) => :quote(timed.quote)
    :withdrawal(id) => :withdrawal(id)
    :resend(resent) => :resend(resent.map(timed => timed.quote))
    :heartbeat => :heartbeat
  }
}

// The quote that an event stores for an id, if it arrives at that time.
pub spec fn stored_by(event: TimedEvent, id: u64, now: Int) -> TimedQuote? {
  match event {
    :quote(timed) => if timed.quote.id == id { if_firm(timed, now) } else { none }
    :resend(resent) => last_stored(resent, id, now)
    :withdrawal(_) | :heartbeat => none
  }
}

spec fn last_stored(resent: [TimedQuote], id: u64, now: Int) -> TimedQuote? {
  last = resent.last() else return none
  if last.quote.id == id {
    if_firm(last, now)
  } else {
    last_stored(resent[..resent.size - 1], id, now)
  }
}

spec fn if_firm(timed: TimedQuote, now: Int) -> TimedQuote? {
  if timed.quote.tonnes == 0 or (timed.until is some(until) and now >= until) {
    none
  } else {
    timed
  }
}

// Says whether this would be reported if the time ran on, with no other calls.
pub spec fn Desk.is_pending(self, expiry: Expiry) -> Bool {
  source = @sources.get(expiry.source) else return false
  not source.falls_silent_by(expiry.time - 1) and match expiry.cause {
    :lapse(quote) => quote_in(source.live.quotes, quote.id) == quote
      and source.live.lapses.time_of(quote.id) == expiry.time
    :silence => source.falls_silent_by(expiry.time)
  }
}

// Reports go by time. Then lapses come first, by source and id, and then silences, by source.
pub spec fn precedes(a: Expiry, b: Expiry) -> Bool {
  if a.time != b.time { return a.time < b.time }
  match (a.cause, b.cause) {
    (:lapse(x), :lapse(y)) => a.source < b.source or (a.source == b.source and x.id < y.id)
    (:lapse(_), :silence) => true
    (:silence, :lapse(_)) => false
    (:silence, :silence) => a.source < b.source
  }
}

pub spec fn are_in_order(expiries: [Expiry]) -> Bool {
  every j in 0..expiries.size {
    every i in 0..j { precedes(expiries[i], expiries[j]) }
  }
}

// What becomes of a source by that time. It's only excluded if its silence reaches its limit, and
// otherwise it loses just the quotes whose lapse times have come, whether they're live or parked.
spec fn is_advanced(before: Source, after: Source, time: Int) -> Bool {
  has_same_counts(before, after)
    and keeps_firm_parked(before, after, time)
    and after.sequence.is_excluded == (before.sequence.is_excluded or before.falls_silent_by(time))
    and every id: u64 {
      if before.falls_silent_by(time) or before.lapses_by(id, time) {
        after.live.quotes.contents().get(id) is none
      } else {
        keeps_quote(before.live, after.live, id)
      }
    }
}

// Its message numbers, its limit, the start of its silence and any disconnect to undo remain.
spec fn has_same_counts(before: Source, after: Source) -> Bool {
  after.sequence.highest == before.sequence.highest
    and after.sequence.last_resend == before.sequence.last_resend
    and after.silence_limit == before.silence_limit
    and after.silent_since == before.silent_since
    and (after.parked is none) == (before.parked is none)
}

spec fn keeps_firm_parked(before: Source, after: Source, time: Int) -> Bool {
  every id: u64 {
    after.parked_quote(id)
      == if before.parked_quote(id) is some(had) { if_firm(had, time) } else { none }
  }
}

spec fn keeps_quote(before: Holdings, after: Holdings, id: u64) -> Bool {
  after.quotes.contents().get(id) == before.quotes.contents().get(id)
    and after.lapses.time_of(id) == before.lapses.time_of(id)
}

// The source has a disconnect to undo, and its silence is short of its limit.
pub spec fn Desk.can_reconnect(self, source: Int) -> Bool {
  @is_parked(source) and not @sources[source].reaches_limit_by(@time)
}

// The source has a disconnect to undo, though its silence may stand in the way for now.
pub spec fn Desk.is_parked(self, source: Int) -> Bool {
  @sources.get(source) is some(found) and found.parked is not none
}

// The quote with this id that's kept from that disconnect, and its lapse time.
pub spec fn Desk.parked_quote(self, source: Int, id: u64) -> TimedQuote? {
  if @sources.get(source) is some(found) { found.parked_quote(id) } else { none }
}

spec fn Source.parked_quote(self, id: u64) -> TimedQuote? {
  parked = @parked else return none
  quote = quote_in(parked.quotes, id) else return none
  TimedQuote { quote, until: parked.lapses.time_of(id) }
}

// The source has a disconnect to undo just if it had before, and with the same quotes.
spec fn keeps_parked(before: Desk, after: Desk, source: Int) -> Bool {
  after.is_parked(source) == before.is_parked(source) and every id: u64 {
    after.parked_quote(source, id) == before.parked_quote(source, id)
  }
}
