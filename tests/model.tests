// A plain version of the package, written from the spec. It keeps one list of live quotes, and
// sorts it whenever a ladder is wanted.

import ladders { Expiry, Message, Outcome, Quote, Reason, Row, Side }

data Live { source: Int, quote: Quote, until: Int? }

data Limit { length: Int, set_at: Int }

pub data Model {
  routes: Int,
  live: List<Live> = [],
  received: List<(Int, u64)> = [],  // The source and number of each message so far.
  resends: List<(Int, u64)> = [],   // The same for each resend, stale ones included.
  excluded: Set<Int> = Set(),
  now: Int = 0,
  limits: Map<Int, Limit> = Map(),
  heard_at: Map<Int, Int> = Map(),  // The time of each source's latest message that wasn't stale.
  undoable: Map<Int, List<Live>> = Map(),  // The quotes at each disconnect that can be undone.
}

pub fn Model.ladder(self, route: Int, side: Side) -> List<Row> {
  quotes =
    @live.map(entry => entry.quote).filter(quote => quote.route == route and quote.side == side)
  var prices = Set.of(quotes.map(quote => quote.price)).keys().sorted()
  if side == :bid { prices.reverse() }
  prices.first_items(8).map(price => Row {
    price,
    tonnes: quotes.filter(quote => quote.price == price).sum(quote => quote.tonnes),
  })
}

// `untils` has the lapse time of each of the message's quotes. It's empty for a plain message.
pub fn Model.receive(edit self, message: Message, untils: [Int?] = []) -> Outcome {
  source = message.source
  earlier = @received.filter(entry => entry.0 == source).map(entry => entry.1)
  is_first_resend = message.event is :resend(_) and not @resends.has((source, message.number))
  if is_first_resend { @resends.push((source, message.number)) }
  if earlier.any(number => number > message.number) { return :stale }
  if earlier.has(message.number) and not is_first_resend { return :stale }
  @received.push((source, message.number))
  @heard_at[source] = @now
  is_next = message.number == (earlier.max() else 0) + 1

  if message.event is :resend(quotes) {
    @undoable.swap_remove(source)
    @excluded.retain(other => other != source)
    @live.retain(entry => entry.source != source)
    return @put_all(source, quotes, untils)
  }

  if @excluded.has(source) {
    if not is_next or message.event is :quote(_) | :withdrawal(_) { @undoable.swap_remove(source) }
    return :awaiting_resend
  }

  if not is_next { return @exclude(source, :gap) }
  if message.event is :quote(quote) { return @put_all(source, [quote], untils) }
  if message.event is :withdrawal(id) { @remove(source, id) }
  :applied
}

pub fn Model.exclude_source(edit self, source: Int) {
  if @excluded.has(source) { return }
  @undoable[source] = @live.filter(entry => entry.source == source)
  _ = @exclude(source, :gap)
}

pub fn Model.reconnect_source(edit self, source: Int) -> Bool {
  if @silent_at(source) is some(time) and @now >= time { return false }
  had = @undoable.swap_remove(source) else return false
  @excluded.retain(other => other != source)
  @live.append(had.filter(entry => not (entry.until is some(time) and @now >= time)))
  true
}

pub fn Model.reset_source(edit self, source: Int) {
  @undoable.swap_remove(source)
  @received.retain(entry => entry.0 != source)
  @resends.retain(entry => entry.0 != source)
  _ = @exclude(source, :gap)
}

pub fn Model.set_silence_limit(edit self, source: Int, limit: Int?) {
  @limits.swap_remove(source)
  if limit is some(length) { @limits[source] = Limit { length, set_at: @now } }
}

pub fn Model.next_due(self) -> Int? { @future().first()?.time }

pub fn Model.advance_to(edit self, time: Int) -> List<Expiry> {
  if time <= @now { return [] }
  expiries = @future().filter(expiry => expiry.time <= time)
  for expiry in expiries {
    match expiry.cause {
      :lapse(quote) => @remove(expiry.source, quote.id)
      :silence => { _ = @exclude(expiry.source, :gap) }
    }
  }

  @now = time
  expiries
}

// All that would be reported if the time ran to its end, in order.
fn Model.future(self) -> List<Expiry> {
  lapses =
    @live.sorted_by(entry => (entry.source, entry.quote.id)).filter_map(entry => @lapse_of(entry))
  silences = @limits.keys().sorted().filter_map(source => @silence_of(source))

  // The sort is stable, so it keeps that order among those with the same time.
  (lapses + silences).sorted_by(expiry => expiry.time)
}

fn Model.lapse_of(self, entry: Live) -> Expiry? {
  time = try entry.until
  if @silence_of(entry.source) is some(silence) and silence.time < time { return none }
  Expiry { time, source: entry.source, cause: :lapse(entry.quote) }
}

fn Model.silence_of(self, source: Int) -> Expiry? {
  if @excluded.has(source) { return none }
  Expiry { time: try @silent_at(source), source, cause: :silence }
}

// When the source's silence reaches its limit, whether or not it's excluded.
fn Model.silent_at(self, source: Int) -> Int? {
  limit = try @limits.get(source)
  start = max(limit.set_at, @heard_at.get(source) else limit.set_at)
  start.checked_add(limit.length)
}

fn Model.put_all(edit self, source: Int, quotes: [Quote], untils: [Int?]) -> Outcome {
  for at, quote in quotes {
    if quote.route < 0 or quote.route >= @routes { return @exclude(source, :unknown_route(quote)) }
    if quote.price.abs() > (1 << 31) - 2 { return @exclude(source, :bad_price(quote)) }
    if quote.tonnes < 0 or quote.tonnes >= 1 << 32 { return @exclude(source, :bad_tonnes(quote)) }
    @remove(source, quote.id)
    until = if untils.is_empty() { none } else { untils[at] }
    if until is some(time) and @now >= time { continue }
    if quote.tonnes > 0 { @live.push(Live { source, quote, until }) }
  }

  :applied
}

fn Model.remove(edit self, source: Int, id: u64) {
  @live.retain(entry => entry.source != source or entry.quote.id != id)
}

fn Model.exclude(edit self, source: Int, reason: Reason) -> Outcome {
  _ = @excluded.add(source)
  @live.retain(entry => entry.source != source)
  :excluded(reason)
}
