// The desk that ladders.stet exports.
//
// It's in this folder so that the functions below it that have a `proved require` can be
// `internal`. If one were `pub`, every program that imports the package would have to prove it all
// again.

part expiry, holdings, source, standing, timed
part terms/numbers, terms/quotes, terms/reconnects, terms/screens, terms/time
part proofs/equal_ladders, proofs/screens, proofs/time, proofs/totals
part proofs/blips, proofs/messages, proofs/steps

import masks
import cpu/simd512
import ../ladders {
  Change, Event, Expiry, Message, Outcome, Quote, Reason, Row, Side, TimedEvent, TimedMessage,
  TimedQuote, depth, max_price, max_tonnes,
}
import ./books { Books }
import ./contents { Contents, all_have_tonnage, equal_totals, has_nothing, share_of, total_in }
import ./ladder as rows { Ladder, SortKey }
import ./lapses { Lapses }
import ./quotes { Quotes }
import ./sequence { Sequence, Verdict }
import ./slots { Placement }

// How many messages ahead `receive_all` starts loading memory.
const lookahead = 2

// The ladders of all routes. Each route has two books, one for each side.
pub type Desk { books: Books, sources: List<Source>, time: Int = 0 }
  // The books hold exactly the sources' live quotes.
  claim every book in 0..@books.size() {
    every key: SortKey { @books.total_at(book, key) == total_of(@sources, book, key) }
  }
  claim @sources.all(source => source.is_valid())
  claim @books.size() % 2 == 0
  // No live quote has reached its lapse time, and no source in good standing its silence limit.
  claim @sources.all(source => every id: u64 { not source.lapses_by(id, @time) })
  claim @sources.all(source => not source.falls_silent_by(@time))
  // Nothing is kept for a reconnect that couldn't come back.
  claim @sources.all(source => every id: u64 {
    not (source.parked_quote(id)?.until is some(until) and until <= @time)
  })
  claim every pub method except [advance_to] { @time == old @time }
  claim every pub method except [set_silence_limit] { keeps_limits(old self, self) }
  // Nothing but a message or a setting of its limit restarts a source's silence.
  claim every pub method except [
    receive,
    receive_all,
    receive_timed,
    receive_all_timed,
    set_silence_limit,
  ] { keeps_silences(old self, self) }
  // Only taking the changes alters what a screen is taken to have.
  claim every pub method except [take_changes, take_changes_into] {
    @books.reported == old @books.reported
  }
  // A message that has been seen stays stale, unless its source starts its numbers again.
  claim every pub method except [reset_source] { keeps_stale(old self, self) }

pub fn Desk.new(routes: Size, sources: Size) -> Desk {
  claim result.route_count() == routes and result.source_count() == sources
  claim result.sources.all(
    source => source.sequence.highest is none and not source.sequence.is_excluded
  )
  claim result.sources.all(source => source.sequence.last_resend is none)
  claim result.now() == 0 and result.sources.all(source => source.silence_limit is none)
  claim every source in 0..sources {
    every id: u64 { result.live_quote(source, id) is none }
  }

  claim every route in 0..routes {
    every side: Side {
      every position in 0..depth { result.reported_row(route, side, position) is none }
    }
  }

  Desk { books: Books(2 * routes), sources: List.filled(sources, Source {}) }
}

pub fn Desk.route_count(self) -> Size { @books.size() / 2 }

pub fn Desk.source_count(self) -> Size { @sources.size }

// Says whether the source's quotes are being left out until it resends or is reconnected.
pub fn Desk.is_excluded(self, source: Int) -> Bool {
  require 0 <= source < @source_count()

  // An excluded source adds nothing to any ladder.
  claim if result {
    every id: u64 { @live_quote(source, id) is none }
  }

  @sources[source].sequence.is_excluded
}

// Returns up to `depth` rows, with the best price first.
pub fn Desk.ladder(self, route: Int, side: Side) -> List<Row> {
  require 0 <= route < @route_count()

  // Each row has the exact total at its price, and they come best first.
  claim result.all(row => row.tonnes > 0 and row.tonnes == @tonnage_at(route, side, row.price))
  claim every at in 1..result.size { is_better(side, result[at - 1].price, result[at].price) }

  // A price that's quoted is only left out if the ladder is full of better ones.
  claim result.size <= depth
  claim every price: Int {
    if @tonnage_at(route, side, price) > 0 and not result.any(row => row.price == price) {
      result.size == depth and is_better(side, result[depth - 1].price, price)
    }
  }

  // These are the rows that changes are reported for.
  claim every position in 0..depth { result.get(position) == @row(route, side, position) }

  top = @books.top(book_of(route, side))
  var ladder = List<Row>()
  for at in 0..depth {
    invariant ladder.size <= at
    invariant every k in 0..at { ladder.get(k) == row_at(top, k, side) }

    if row_at(top, at, side) is some(row) { ladder.push(row) }
  }

  prove every price: Int {
    @tonnage_at(route, side, price) == booked_at(@books, route, side, price)
  } by {
    tonnage_is_total(self, route, side, price)
  }

  ladder
}

// Applies a message, unless it's out of sequence or out of range.
pub simd fn Desk.receive(edit self, message: Message) -> Outcome {
  require 0 <= message.source < @source_count()

  spec source = message.source

  // Its number decides whether it counts, and it never counts twice.
  claim follows_message_rules(old self, self, message, result) and @is_stale(message)

  // A message that's applied has just its own effect. The quotes that it stores never lapse, and
  // the others keep their times.
  claim if result == :applied {
    every id: u64 {
      @live_quote(source, id) == quote_after(message.event, id, (old self).live_quote(source, id))
        and @lapse_time(source, id)
          == if affects(message.event, id) { none } else { (old self).lapse_time(source, id) }
    }
  }

  simd512.enable()
  @apply(message)
}

// Does the same as calling `receive` on each message in turn, and returns their outcomes. It's
// faster in a large market, because it starts loading what a message needs before its turn comes.
// If any of them is from a source that the desk doesn't have, it panics before it applies one.
pub simd fn Desk.receive_all(edit self, messages: [Message]) -> List<Outcome> {
  claim same as Desk.receive_each

  simd512.enable()
  @check_sources(messages, message => message.source)
  var outcomes = List.filled(messages.size, Outcome.applied)
  for at, message in messages {
    invariant outcomes.size == messages.size
    invariant every later in at..outcomes.size { outcomes[later] == :applied }
    invariant keeps_stale(old self, self)

    if messages.get(at + lookahead) is some(later) { @prefetch(later) }
    outcome = @apply(message)
    if outcome is not :applied { outcomes[at] = outcome }
  }

  outcomes
}

// The plain version of `receive_all`, which only its claim uses. It starts from the same list, so
// that the prover can line up the two loops.
fn Desk.receive_each(edit self, messages: [Message]) -> List<Outcome> {
  @check_sources(messages, message => message.source)
  var outcomes = List.filled(messages.size, Outcome.applied)
  for at, message in messages { outcomes[at] = @receive(message) }
  outcomes
}

// This panics, because an importer would have to prove a `require` over a whole batch, or be warned
// that checking it is slow.
inline fn Desk.check_sources<M>(self, messages: [M], source_of: pure fn(M) -> Int) {
  claim every at in 0..messages.size { 0 <= source_of(messages[at]) < @source_count() }

  if not messages.all(message => 0 <= source_of(message) < @source_count()) {
    panic("a message is from a source that the desk doesn't have")
  }
}

// Returns the rows that differ from what they were at the last call. At first all rows are empty.
// A row that has changed and changed back isn't among them.
pub inline fn Desk.take_changes(edit self) -> List<Change> {
  claim (old self).is_told_by(result, 0) and is_reported(old self, self)

  var changes = List<Change>()
  if @books.touched_count() > 0 {
    // Most edits change one or two rows, and the rest may shift a whole ladder.
    changes.reserve(2 * @books.touched_count() + depth)
    @list_changes(edit changes)
  }

  changes
}

// Does the same as `take_changes`, but adds to a list that the caller can clear and use again.
pub inline fn Desk.take_changes_into(edit self, edit changes: List<Change>) {
  claim (old changes).is_prefix_of(changes)
  claim (old self).is_told_by(changes, old changes.size) and is_reported(old self, self)

  if @books.touched_count() > 0 { @list_changes(edit changes) }
}

simd fn Desk.list_changes(edit self, edit changes: List<Change>) {
  claim (old changes).is_prefix_of(changes)
  claim (old self).is_told_by(changes, old changes.size) and is_reported(old self, self)

  simd512.enable()
  spec start = changes.size
  spec touched = @books.touched()
  spec var done = 0
  @books.report((book, top, changed) => {
    invariant 0 <= done <= touched.size
      and (old changes).is_prefix_of(changes)
      and (old self).are_needed(changes, start)
    invariant every at in start..changes.size {
      touched[..done].has(book_for(changes[at].route, changes[at].side))
    }

    invariant every i in 0..done { (old self).are_complete(changes, start, touched[i]) }

    prove book == touched[done]
    list_rows(edit changes, book, top, changed)
    spec done += 1
  })

  // Every touched book has been visited, and the others still show what was reported.
  prove done == touched.size
}

// Adds a change for each row in the mask, best first.
inline fn list_rows(edit changes: List<Change>, book: Size, top: Ladder, changed: u32) {
  spec start = old changes.size
  proved require changed < 1 << depth
  claim (old changes).is_prefix_of(changes)
    and lists_rows(changes, start, book, top, changed, depth)

  side = Side.all[book % 2]
  var left: u64 = changed
  spec var from = 0
  while left != 0 {
    invariant 0 <= from <= depth
      and every k in 0..64 { has_bit(left, k) == (k >= from and has_bit(changed, k)) }
    invariant (old changes).is_prefix_of(changes)
      and lists_rows(changes, start, book, top, changed, from)

    position = masks.first_set_bit(left)
    changes.push(Change { route: book / 2, side, position, row: row_at(top, position, side) })
    left = masks.clear_first_set_bit(left)
    spec from = position + 1
  }
}

inline fn Desk.prefetch(self, message: Message) {
  proved require 0 <= message.source < @source_count()
  claim never panics
  claim terminates

  id = match message.event {
    :quote(quote) => quote.id
    :withdrawal(id) => id
    :resend(_) | :heartbeat => return
  }

  @sources[message.source].live.quotes.prefetch(id)
}

inline fn Desk.apply(edit self, message: Message) -> Outcome {
  proof if 0 <= message.source < @sources.size { books_include_source(self, message.source) }

  @sources[message.source].apply(edit @books, message, @time)
}

fn row_at(ladder: Ladder, at: rows.Lane, side: Side) -> Row? {
  key = try SortKey.of(ladder.keys[at])
  Row { price: Int(key) * sign_of(side), tonnes: ladder.tonnes[at] }
}

// A bid's key is its price negated, so that the lowest key is the best on both sides.
fn sign_of(side: Side) -> Int { 2 * Int(side) - 1 }

fn book_of(route: Size, side: Side) -> Size { 2 * route + Int(side) }
