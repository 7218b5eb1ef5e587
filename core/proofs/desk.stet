// Terms and lemmas that tie the books' totals to the sources' quotes, and the changes to a screen.

part of desk

spec fn total_of(sources: [Source], book: Int, key: SortKey) -> Int {
  sources.sum(source => total_in(source.live.quotes.contents(), book, key))
}

// What the other sources have in the books is the same as before.
spec fn keeps_others(before: Books, had: Quotes, after: Books, has: Quotes) -> Bool {
  after.size() == before.size()
    and after.reported == before.reported
    and every book in 0..after.size() {
      every key: SortKey {
        after.total_at(book, key) - total_in(has.contents(), book, key)
          == before.total_at(book, key) - total_in(had.contents(), book, key)
      }
    }
}

// The changes from `start` on are for the mask's rows before `end`, in order.
spec fn lists_rows(
  changes: [Change],
  start: Size,
  book: Size,
  top: Ladder,
  mask: u32,
  end: Int,
) -> Bool {
  (every at in start..changes.size {
    change = changes[at]
    book_for(change.route, change.side) == book
      and 0 <= change.position < end
      and has_bit(mask, change.position)
      and change.row == row_in(top, change.side, change.position)
      and every earlier in start..at { changes[earlier].position < change.position }
  })
    and every position in 0..end {
      if has_bit(mask, position) {
        any at in start..changes.size { changes[at].position == position }
      }
    }
}

proof fn books_include_source(desk: Desk, source: Int) {
  require 0 <= source < desk.sources.size
  claim desk.books.includes(desk.sources[source].live.quotes)
}

// What the books hold at a price, which is nothing if no key stands for it.
spec fn booked_at(books: Books, route: Int, side: Side, price: Int) -> Int {
  key = if side == :bid { -price } else { price }
  if -(1 << 31) <= key < rows.vacant {
    books.total_at(book_for(route, side), SortKey(key))
  } else {
    0
  }
}

proof fn tonnage_is_total(desk: Desk, route: Size, side: Side, price: Int) {
  require route < desk.route_count()
  claim desk.tonnage_at(route, side, price) == booked_at(desk.books, route, side, price)

  spec book = book_for(route, side)
  spec key = if side == :bid { -price } else { price }
  prove every source in desk.sources {
    quoted_at(source.live.quotes.contents(), route, side, price)
      == if -(1 << 31) <= key < rows.vacant {
        total_in(source.live.quotes.contents(), book, SortKey(key))
      } else {
        0
      }
  }
}

// A screen that applies the changes in order ends up with the ladder's row in each place.
pub proof fn screen_matches(desk: Desk, changes: [Change], route: Int, side: Side, position: Int) {
  require desk.is_told_by(changes, 0) and 0 <= route < desk.route_count() and 0 <= position < depth
  claim desk.row(route, side, position)
    == match changes.find_last_where(change => is_for(change, route, side, position)) {
      some(at) => changes[at].row
      none => desk.reported_row(route, side, position)
    }

  prove desk.are_complete(changes, 0, book_for(route, side))
}

// Nothing falls due until after that time.
spec fn Source.is_clear_to(self, time: Int) -> Bool {
  not @falls_silent_by(time) and every id: u64 { not @lapses_by(id, time) }
}

// Of all that these sources have due, this is the first. It's none if they have nothing.
spec fn is_first_due(sources: [Source], count: Int, first: Due?) -> Bool {
  count <= sources.size
    and (every index in 0..count { has_nothing_before(sources[index], index, first) })
    and if first is some(due) {
      0 <= due.source < count
        and if due.is_silence {
          sources[due.source].falls_silent_by(due.time)
        } else {
          any id: u64 { sources[due.source].live.lapses.time_of(id) == due.time }
        }
    }
}

spec fn has_nothing_before(source: Source, index: Int, first: Due?) -> Bool {
  due = first else return source.is_clear_to(Int.max_value())
  lapses_to = if due.is_silence or index < due.source { due.time } else { due.time - 1 }
  silence_to = if due.is_silence and index < due.source { due.time } else { due.time - 1 }
  not source.falls_silent_by(silence_to) and every id: u64 { not source.lapses_by(id, lapses_to) }
}

// Only things that are due by that time have happened to the source, though maybe not all of them.
spec fn is_partly_advanced(before: Source, after: Source, time: Int) -> Bool {
  has_same_counts(before, after)
    and identical(after.parked, before.parked)
    and (after.sequence.is_excluded == before.sequence.is_excluded or before.falls_silent_by(time))
    and every id: u64 {
      keeps_quote(before.live, after.live, id)
        or (after.live.quotes.contents().get(id) is none
          and (before.falls_silent_by(time) or before.lapses_by(id, time)))
    }
}

// All that has happened to the source is that its parked quotes have lapsed, up to that time.
spec fn is_parked_advanced(before: Source, after: Source, time: Int) -> Bool {
  identical(after, Source { ..before, parked: after.parked })
    and has_same_counts(before, after)
    and keeps_firm_parked(before, after, time)
}

proof fn same_quote_is_stored(plain: [Quote], resent: [TimedQuote], id: u64, now: Int) {
  require plain.size == resent.size
  require every at in 0..plain.size {
    plain[at].id == resent[at].quote.id and if_live(plain[at]) == if_firm(resent[at], now)?.quote
  }

  claim last_with_id(plain, id) == last_stored(resent, id, now)?.quote

  if plain.size > 0 {
    same_quote_is_stored(plain[..plain.size - 1], resent[..resent.size - 1], id, now)
  }
}

proof fn first_due_is_pending(desk: Desk, due: Due) {
  require is_first_due(desk.sources, desk.sources.size, due)
  claim any expiry: Expiry { desk.is_pending(expiry) and expiry.time == due.time }

  spec source = desk.sources[due.source]
  if due.is_silence {
    prove desk.is_pending(Expiry { time: due.time, source: due.source, cause: :silence })
  } else if source.live.lapses.first() is some(lapse)
      and quote_in(source.live.quotes, lapse.id) is some(quote) {
    prove desk.is_pending(Expiry { time: due.time, source: due.source, cause: :lapse(quote) })
  }
}
