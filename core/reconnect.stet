// Undoes a disconnect, from the quotes that were set aside then.

part of desk

// Undoes `exclude_source`, and says whether it did. The source's quotes come back, apart from those
// whose lapse times have come. Its silence runs on, and has to be short of its limit.
//
// The source must have been in good standing at the disconnect. A reset since then leaves nothing
// to undo, and so does any new message but the next heartbeat. So call this just before you pass on
// the source's next message. Only that can reveal a loss, so don't take the changes in between.
pub fn Desk.reconnect_source(edit self, source: Int) -> Bool {
  require 0 <= source < @source_count()
  claim result == (old self).can_reconnect(source)
  claim result or identical(self, old self)
  claim if result { (old self).is_excluded(source) and not @is_excluded(source) }

  // Each quote is back with its id and its lapse time, unless that has come.
  claim if result {
    every id: u64 {
      back = if (old self).parked_quote(source, id) is some(had) {
        if_firm(had, @now())
      } else {
        none
      }

      @live_quote(source, id) == back?.quote and @lapse_time(source, id) == back?.until
    }
  }

  claim @sources[source].sequence.highest == old @sources[source].sequence.highest
  claim @sources[source].sequence.last_resend == old @sources[source].sequence.last_resend
  claim differ_only_in(old self, self, source)

  @sources[source].reconnect(edit @books, @time)
}

fn Source.reconnect(edit self, edit books: Books, now: Int) -> Bool {
  proved require @is_valid() and books.includes(@live.quotes)
  claim @is_valid() and keeps_others(old books, old @live.quotes, books, @live.quotes)

  if @silence_time() is some(time) and time <= now { return false }
  var parked = @parked.take() else return false
  swap_quotes(edit books, edit @live.quotes, take parked.quotes)
  @live.lapses = take parked.lapses
  @sequence.readmit()
  true
}

fn Source.disconnect(edit self, edit books: Books) {
  proved require @is_valid() and books.includes(@live.quotes)
  claim @is_valid() and keeps_others(old books, old @live.quotes, books, @live.quotes)

  if @sequence.is_excluded { return }

  had = replace(edit @live, Holdings {})
  books.swap_source(had.quotes, @live.quotes)
  @parked = Box.of(had)
  @sequence.exclude()
}

// Parked quotes lapse unreported, since they're on no ladder.
fn Desk.drop_lapsed_parked(edit self, now: Int) {
  claim identical(self, Desk { ..old self, sources: @sources })
  claim @sources.size == old @sources.size
  claim every at in 0..@sources.size { is_parked_advanced((old @sources)[at], @sources[at], now) }

  for index in 0..@sources.size {
    invariant every at in 0..index { is_parked_advanced((old @sources)[at], @sources[at], now) }
    invariant every at in index..@sources.size { identical(@sources[at], (old @sources)[at]) }

    if edit @sources[index].parked is some(parked) { parked.drop_lapsed(now) }
  }
}
