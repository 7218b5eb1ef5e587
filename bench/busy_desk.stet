// Times the package on a busy desk's feed, and checks its final ladders against a plain sort.
//
// With no argument it plays 20 million messages. The name of a variation changes one thing about
// the feed or the caller, to show that the speed doesn't depend on it.

import ladders { Change, Desk, Event, Message, Outcome, Quote, Side }
import random
import ./plain_sort { check_ladders }

pub const routes = 600
pub const sources = 6

// Every fifth route is busy, and those take four fifths of the traffic.
const busy_every = 5

// The feed is made a piece at a time, while the clock is stopped.
pub const piece_size = 500_000

pub type Variation =
  | usual
  | new_lists      // The caller uses `take_changes`, and not `take_changes_into`.
  | scattered_ids  // Ids use all 64 bits.
  | wide_ticks     // Prices are multiples of 1,000.
  | drifting       // Every route's price rises by a cent each 20,000 messages.

// One source's side of the conversation.
pub data Broker {
  busy: List<Quote> = [],
  quiet: List<Quote> = [],
  number: u64 = 0,
  ids_used: u64 = 0,
  resend_at: Int? = 0,
}

pub data Feed { variation: Variation, rng: random.Rng, brokers: List<Broker>, sent: Int = 0 }

pub fn Feed.new(variation: Variation) -> Feed {
  var feed = Feed { variation, rng: random.new(1), brokers: List.filled(sources, Broker {}) }
  for source in 0..sources {
    for route in 0..routes {
      is_busy = route % busy_every == 0
      for n in 0..if is_busy { 100 } else { 16 } {
        feed.add_quote(source, feed.new_quote(source, route, Side.all[n % 2]))
      }
    }
  }

  feed
}

fn Feed.add_quote(edit self, source: Int, quote: Quote) {
  edit broker = @brokers[source]
  if quote.route % busy_every == 0 { broker.busy.push(quote) } else { broker.quiet.push(quote) }
}

pub fn Feed.live_quotes(self) -> List<Quote> {
  @brokers.flat_map(broker => broker.busy + broker.quiet)
}

fn Feed.tick(self) -> Int {
  if @variation == :wide_ticks { 1000 } else { 1 }
}

// Returns the price that's `distance` ticks worse than the best that anyone quotes.
fn Feed.price_at(self, route: Int, side: Side, distance: Int) -> Int {
  middle = 800 + 9 * route + if @variation == :drifting { @sent / 20_000 } else { 0 }
  @tick() * if side == :bid { middle - 1 - distance } else { middle + 1 + distance }
}

fn Feed.any_tonnes(edit self) -> Int { 5000 + @rng.below(175_001) }

fn Feed.new_quote(edit self, source: Int, route: Int, side: Side) -> Quote {
  @brokers[source].ids_used += 1
  id = if @variation == :scattered_ids { @rng.next() } else { @brokers[source].ids_used }
  distance = @rng.below(1 + @rng.below(101))
  Quote { id, route, side, price: @price_at(route, side, distance), tonnes: @any_tonnes() }
}

// Gives a quote a new tonnage, or moves its price by up to three ticks.
fn Feed.changed(edit self, quote: Quote) -> Quote {
  if @rng.below(2) == 0 { return Quote { ..quote, tonnes: @any_tonnes() } }
  distance = (quote.price - @price_at(quote.route, quote.side, 0)).abs() / @tick()
  moved = (distance + [-3, -2, -1, 1, 2, 3][@rng.below(6)]).clamp(0, 100)
  Quote { ..quote, price: @price_at(quote.route, quote.side, moved) }
}

fn Feed.next_event(edit self, source: Int) -> Event {
  is_busy = @rng.below(5) > 0
  kind = @rng.below(199)
  if kind == 0 { return :heartbeat }
  if kind <= 44 {
    route = busy_every * @rng.below(routes / busy_every)
      + if is_busy { 0 } else { 1 + @rng.below(busy_every - 1) }
    quote = @new_quote(source, route, Side.all[@rng.below(2)])
    @add_quote(source, quote)
    return :quote(quote)
  }

  var live = if is_busy { @brokers[source].busy.take() } else { @brokers[source].quiet.take() }
  at = @rng.below(live.size)
  event: Event = if kind <= 88 {
    :withdrawal(live.swap_remove(at).id)
  } else {
    live[at] = @changed(live[at])
    :quote(live[at])
  }

  if is_busy { @brokers[source].busy = live } else { @brokers[source].quiet = live }
  event
}

fn Feed.numbered(edit self, source: Int, take event: Event) -> Message {
  @brokers[source].number += 1
  Message { source, number: @brokers[source].number, event }
}

fn Feed.resend(edit self, source: Int) -> Message {
  @brokers[source].resend_at = none
  @numbered(source, :resend(@brokers[source].busy + @brokers[source].quiet))
}

// Replaces `piece` with the next messages. No source is left owing a resend at the end of it.
pub fn Feed.fill(edit self, edit piece: List<Message>, count: Int) {
  piece.clear()
  while piece.size < count or @brokers.any(broker => broker.resend_at is not none) {
    @sent += 1
    if @brokers.find_where(broker => broker.resend_at is some(at) and at <= @sent) is some(late) {
      piece.push(@resend(late))
    } else if @rng.below(200) == 0 and piece.last() is some(last) {
      piece.push(copy last)
    } else {
      source = @rng.below(sources)
      message = @numbered(source, @next_event(source))
      if @rng.below(200_000) > 0 {
        piece.push(message)
      } else {
        @brokers[source].resend_at = @sent + 1000
      }
    }
  }
}

// A caller that passes the messages on, and folds all that it's told into a digest.
data Caller {
  desk: Desk = Desk(routes, sources),
  has_new_lists: Bool,
  changes: List<Change> = [],
  digest: Int = 0,
  change_count: Int = 0,
  rejected: Int = 0,
}

fn Caller.note(edit self, outcome: Outcome) { @rejected += Int(outcome is not :applied) }

fn Caller.take_changes(edit self) {
  if @has_new_lists {
    @changes = @desk.take_changes()
  } else {
    @changes.clear()
    @desk.take_changes_into(edit @changes)
  }

  @change_count += @changes.size
  for change in @changes {
    shown = if change.row is some(row) { row.price +% row.tonnes } else { 0 }
    @digest = @digest *% 31 +% (shown +% change.route +% change.position +% Int(change.side))
  }
}

fn Caller.pass_singly(edit self, messages: [Message]) {
  for message in messages {
    @note(@desk.receive(message))
    @take_changes()
  }
}

fn Caller.pass_in_batches(edit self, messages: [Message], edit rng: random.Rng) {
  var at = 0
  while at < messages.size {
    batch = messages[at..].first_items(10 + rng.below(191))
    for outcome in @desk.receive_all(batch) { @note(outcome) }
    @take_changes()
    at += batch.size
  }
}

// Prints the times, and returns a summary of all that the desk answered.
pub fn play(variation: Variation, message_count: Int) -> Text {
  var feed = Feed(variation), piece = List<Message>(), batch_sizes = random.new(2)
  var caller = Caller { has_new_lists: variation == :new_lists }
  var played = 0, singly = 0s, in_batches = 0s
  while played < message_count {
    feed.fill(edit piece, min(piece_size, message_count - played))
    played += piece.size

    start = Clock.monotonic()
    caller.pass_singly(piece[..piece.size / 2])
    middle = Clock.monotonic()
    caller.pass_in_batches(piece[piece.size / 2..], edit batch_sizes)
    singly += middle - start
    in_batches += Clock.monotonic() - middle
  }

  check_ladders(caller.desk, feed.live_quotes())
  (single, batched) =
    (nanoseconds_each(singly, played / 2), nanoseconds_each(in_batches, played / 2))
  Log.line("{(singly + in_batches).ms()} ms: {single} ns singly, {batched} ns in batches")
  "{caller.change_count} changes, {caller.rejected} messages not applied, digest {caller.digest}"
}

pub fn nanoseconds_each(total: Duration, count: Int) -> F64 {
  (total.float_seconds() * 1e10 / F64(count)).round() / 10.0
}

fn main() {
  name = if Env.args() is [arg] { "{arg}" } else { "usual" }
  variation = Variation.from_name(name) else panic("there's no such variation")
  Console.print(play(variation, 20_000_000))
}
