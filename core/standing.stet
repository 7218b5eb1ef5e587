// How a source is taken off the ladders, and when that can be undone.
//
// Only the caller's disconnect parks a source's quotes, and it can be undone while they stay
// parked. A reset drops them, and so does any new message but the next heartbeat. Nothing outside
// this file parks or drops them, apart from the ones that lapse.

part of desk

// Call this when a source disconnects. Its quotes are left out until it resends everything or is
// reconnected, and the messages that it has already sent are still stale if they come again.
// Drop any snapshot that was already on its way, since that would bring the source back.
pub fn Desk.exclude_source(edit self, source: Int) {
  require 0 <= source < @source_count()
  claim @is_excluded(source)
  claim @sources[source].silent_since == old @sources[source].silent_since
  claim has_same_numbers((old @sources)[source], @sources[source])
  claim every id: u64 { @live_quote(source, id) is none }
  claim differ_only_in(old self, self, source)

  // It can be undone if the source was in good standing, and otherwise it changes nothing.
  claim if (old self).is_excluded(source) {
    identical(self, old self)
  } else {
    @can_reconnect(source) and every id: u64 {
      @parked_quote(source, id)?.quote == (old self).live_quote(source, id)
        and @parked_quote(source, id)?.until == (old self).lapse_time(source, id)
    }
  }

  @sources[source].disconnect(edit @books)
}

// Undoes `exclude_source`, and says whether it did. The source's quotes come back, apart from those
// whose lapse times have come. Its silence runs on, and has to be short of its limit.
//
// The source must have been in good standing at the disconnect. A reset since then leaves nothing
// to undo, and so does any new message but the next heartbeat. So call this just before you pass on
// the source's next message. Only that can reveal a loss, so don't take the changes in between.
pub fn Desk.reconnect_source(edit self, source: Int) -> Bool {
  require 0 <= source < @source_count()
  claim result == (old self).can_reconnect(source)
  claim result or identical(self, old self)
  claim if result { (old self).is_excluded(source) and not @is_excluded(source) }

  // Each quote is back with its id and its lapse time, unless that has come.
  claim if result {
    every id: u64 {
      back = if (old self).parked_quote(source, id) is some(had) {
        if_firm(had, @now())
      } else {
        none
      }

      @live_quote(source, id) == back?.quote and @lapse_time(source, id) == back?.until
    }
  }

  claim has_same_numbers((old @sources)[source], @sources[source])
  claim differ_only_in(old self, self, source)

  @sources[source].reconnect(edit @books, @time)
}

// Call this when a source starts its numbers again. Its quotes are left out until it resends
// everything. Its next message counts as new whatever its number, so drop any that it sent earlier.
// No outcome reveals a restart, so you have to learn of it from the feed itself.
pub fn Desk.reset_source(edit self, source: Int) {
  require 0 <= source < @source_count()
  claim @is_excluded(source) and @sources[source].sequence.highest is none
  claim @sources[source].sequence.last_resend is none
  claim not @is_parked(source)
  claim every id: u64 { @live_quote(source, id) is none }
  claim differ_only_in(old self, self, source)

  @sources[source].reset(edit @books)
}

fn Source.disconnect(edit self, edit books: Books) {
  proved require @is_valid() and books.includes(@live.quotes)
  claim @is_valid() and keeps_others(old books, old @live.quotes, books, @live.quotes)

  if not @sequence.is_excluded { @parked = Box.of(@exclude(edit books)) }
}

fn Source.reconnect(edit self, edit books: Books, now: Int) -> Bool {
  proved require @is_valid() and books.includes(@live.quotes)
  claim @is_valid() and keeps_others(old books, old @live.quotes, books, @live.quotes)

  if @silence_time() is some(time) and time <= now { return false }
  parked = @parked.take() else return false
  _ = @live.swap(edit books, parked)
  @sequence.readmit()
  true
}

fn Source.reset(edit self, edit books: Books) {
  proved require @is_valid() and books.includes(@live.quotes)
  claim @is_valid() and keeps_others(old books, old @live.quotes, books, @live.quotes)

  if not @sequence.is_excluded { _ = @exclude(edit books) }
  @parked = none
  @sequence.reset()
}

// Records a message's number and time, and says what to do with the message.
inline fn Source.admit(edit self, message: Message, now: Int) -> Verdict {
  verdict = @sequence.admit(message.number, message.event is :resend(_))
  if verdict != :stale { @silent_since = now }
  if outdates_parked(verdict, message.event) { @parked = none }
  verdict
}

// Says whether this message, or one that it skipped, might have changed any parked quotes.
inline fn outdates_parked(verdict: Verdict, event: Event) -> Bool {
  match verdict {
    :apply => event is :resend(_)  // Nothing else is applied while quotes are parked.
    :still_excluded => event is not :heartbeat
    :gap_while_excluded => true
    :stale | :gap => false
  }
}

// Takes the source off the ladders, whatever the cause, and returns what it had there.
fn Source.exclude(edit self, edit books: Books) -> Holdings {
  proved require all_have_tonnage(@live.quotes.contents()) and books.includes(@live.quotes)
  claim identical(result, old @live)
  claim has_nothing(@live.quotes.contents()) and every id: u64 { @live.lapses.time_of(id) is none }
  claim keeps_others(old books, old @live.quotes, books, @live.quotes)
  claim @sequence.is_excluded and has_same_numbers(old self, self)
  claim identical(self, Source { ..old self, sequence: @sequence, live: @live })

  @sequence.exclude()
  @live.swap(edit books, Holdings {})
}
