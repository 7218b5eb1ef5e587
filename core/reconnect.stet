// Undoes a disconnect, from the quotes that were set aside then.

part of desk

// What a source had when the caller disconnected it. None of it is in the books, or ever falls due.
type Parked {
  sequence: Sequence,  // As it would be if the source were still in good standing.
  quotes: Quotes,
  lapses: Lapses,
}

// The source is excluded, and none of its numbers has been missed. The quotes are fit to go live.
spec fn Parked.is_valid_for(self, source: Sequence) -> Bool {
  source.is_excluded
    and not @sequence.is_excluded
    and @sequence.highest == source.highest
    and @sequence.last_resend == source.last_resend
    and all_have_tonnage(@quotes.contents())
    and every id: u64 {
      @lapses.time_of(id) is none or @quotes.contents().get(id) is not none
    }
}

// Undoes `exclude_source`, and says whether it did. The source's quotes come back, apart from those
// whose lapse times have come. Its silence runs on, and has to be short of its limit.
//
// The source must have been in good standing at the disconnect. A reset since then leaves nothing
// to undo, and so does any new message but the next heartbeat. So call this just before you pass on
// the source's next message. Only that can reveal a loss, so don't take the changes in between.
pub fn Desk.reconnect_source(edit self, source: Int) -> Bool {
  require 0 <= source < @source_count()
  claim result == (old self).can_reconnect(source)
  claim result or identical(self, old self)
  claim if result { (old self).is_excluded(source) and not @is_excluded(source) }

  // Each quote is back with its id and its lapse time, unless that has come.
  claim if result {
    every id: u64 {
      back = if (old self).parked_quote(source, id) is some(had) {
        if_firm(had, @now())
      } else {
        none
      }

      @live_quote(source, id) == back?.quote and @lapse_time(source, id) == back?.until
    }
  }

  claim @sources[source].sequence.highest == old @sources[source].sequence.highest
  claim @sources[source].sequence.last_resend == old @sources[source].sequence.last_resend
  claim differ_only_in(old self, self, source)

  @sources[source].reconnect(edit @books, @time)
}

fn Source.reconnect(edit self, edit books: Books, now: Int) -> Bool {
  proved require @is_valid() and books.includes(@quotes)
  claim @is_valid() and keeps_others(old books, old @quotes, books, @quotes)

  if @silence_time() is some(time) and time <= now { return false }
  var parked = @parked.take() else return false
  swap_quotes(edit books, edit @quotes, take parked.quotes)
  @lapses = take parked.lapses
  @sequence = parked.sequence
  true
}

fn Source.disconnect(edit self, edit books: Books) {
  proved require @is_valid() and books.includes(@quotes)
  claim @is_valid() and keeps_others(old books, old @quotes, books, @quotes)

  if @sequence.is_excluded { return }

  quotes = replace(edit @quotes, Quotes())
  books.swap_source(quotes, @quotes)
  @parked = Box.of(Parked { sequence: @sequence, quotes, lapses: replace(edit @lapses, Lapses()) })
  @sequence.exclude()
}

// Counts a message that's being ignored. If it, or one that was skipped, might have changed a
// quote, the parked ones can no longer be trusted.
fn keep_up_with(edit parked: Box<Parked>?, message: Message) {
  edit kept = parked else return
  if message.event is not :heartbeat or kept.sequence.admit(message.number, false) != :apply {
    parked = none
  }
}

// Parked quotes lapse unreported, since they're on no ladder.
fn Desk.drop_lapsed_parked(edit self, now: Int) {
  claim identical(self, Desk { ..old self, sources: @sources })
  claim @sources.size == old @sources.size
  claim every at in 0..@sources.size { is_parked_advanced((old @sources)[at], @sources[at], now) }

  for index in 0..@sources.size {
    invariant every at in 0..index { is_parked_advanced((old @sources)[at], @sources[at], now) }
    invariant every at in index..@sources.size { identical(@sources[at], (old @sources)[at]) }

    if edit @sources[index].parked is some(parked) { parked.drop_lapsed(now) }
  }
}

fn Parked.drop_lapsed(edit self, now: Int) {
  claim identical(@sequence, old @sequence)
  claim every id: u64 {
    has_lapsed = (old @lapses).time_of(id) is some(until) and until <= now
    @quotes.contents().get(id) == (if has_lapsed { none } else { (old @quotes).contents().get(id) })
      and @lapses.time_of(id) == if has_lapsed { none } else { (old @lapses).time_of(id) }
  }

  while @lapses.first() is some(lapse) and lapse.time <= now {
    invariant every id: u64 {
      if @lapses.time_of(id) == (old @lapses).time_of(id) {
        @quotes.contents().get(id) == (old @quotes).contents().get(id)
      } else {
        @lapses.time_of(id) is none
          and @quotes.contents().get(id) is none
          and (old @lapses).time_of(id) is some(until)
          and until <= now
      }
    }

    @lapses.remove(lapse.id)
    _ = @quotes.remove(lapse.id)
  }
}
