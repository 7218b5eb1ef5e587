// Undoes a disconnect, from the quotes that were set aside then.

part of desk

// What a source had when the caller disconnected it. None of it is in the books, or ever falls due.
type Parked {
  sequence: Sequence,  // As it would be if the source were still in good standing.
  quotes: Quotes,
  lapses: Lapses,
}

// Undoes `exclude_source`, and says whether it did. The source's quotes come back, apart from those
// whose lapse times have come, and its silence counts from now.
//
// The source must have been in good standing at the disconnect. A reset since then leaves nothing
// to undo, and so does any new message but the next heartbeat. So call this before you pass on the
// source's next message.
pub fn Desk.reconnect_source(edit self, source: Int) -> Bool {
  require 0 <= source < @source_count()

  @sources[source].reconnect(edit @books, @time)
}

fn Source.reconnect(edit self, edit books: Books, now: Int) -> Bool {
  var parked = @parked.take() else return false
  parked.drop_lapsed(now)
  swap_quotes(edit books, edit @quotes, take parked.quotes)
  @lapses = take parked.lapses
  @sequence = parked.sequence
  @silent_since = now
  true
}

fn Source.disconnect(edit self, edit books: Books) {
  if @sequence.is_excluded { return }

  quotes = replace(edit @quotes, Quotes())
  books.swap_source(quotes, @quotes)
  @parked = Box.of(Parked { sequence: @sequence, quotes, lapses: replace(edit @lapses, Lapses()) })
  @sequence.exclude()
}

// Counts a message that's being ignored. If it, or one that was skipped, might have changed a
// quote, the parked ones can no longer be trusted.
fn keep_up_with(edit parked: Box<Parked>?, message: Message) {
  edit kept = parked else return
  if message.event is not :heartbeat or kept.sequence.admit(message.number, false) != :apply {
    parked = none
  }
}

fn Parked.drop_lapsed(edit self, now: Int) {
  while @lapses.first() is some(lapse) and lapse.time <= now {
    @lapses.remove(lapse.id)
    _ = @quotes.remove(lapse.id)
  }
}
