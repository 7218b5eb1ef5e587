// Terms and lemmas that tie the books' totals to the sources' quotes, and the changes to a screen.

part of desk

spec fn total_of(sources: [Source], book: Int, key: SortKey) -> Int {
  sources.sum(source => total_in(source.quotes.contents(), book, key))
}

// What the other sources have in the books is the same as before.
spec fn keeps_others(before: Books, had: Quotes, after: Books, has: Quotes) -> Bool {
  after.size() == before.size()
    and after.reported == before.reported
    and every book in 0..after.size() {
      every key: SortKey {
        after.total_at(book, key) - total_in(has.contents(), book, key)
          == before.total_at(book, key) - total_in(had.contents(), book, key)
      }
    }
}

// The changes from `start` on are for the mask's rows before `end`, in order.
spec fn lists_rows(
  changes: [Change],
  start: Size,
  book: Size,
  top: Ladder,
  mask: u32,
  end: Int,
) -> Bool {
  (every at in start..changes.size {
    change = changes[at]
    book_for(change.route, change.side) == book
      and 0 <= change.position < end
      and has_bit(mask, change.position)
      and change.row == row_in(top, change.side, change.position)
      and every earlier in start..at { changes[earlier].position < change.position }
  })
    and every position in 0..end {
      if has_bit(mask, position) {
        any at in start..changes.size { changes[at].position == position }
      }
    }
}

proof fn books_include_source(desk: Desk, source: Int) {
  require 0 <= source < desk.sources.size
  claim desk.books.includes(desk.sources[source].quotes)
}

// What the books hold at a price, which is nothing if no key stands for it.
spec fn booked_at(books: Books, route: Int, side: Side, price: Int) -> Int {
  key = if side == :bid { -price } else { price }
  if -(1 << 31) <= key < rows.vacant {
    books.total_at(book_for(route, side), SortKey(key))
  } else {
    0
  }
}

proof fn tonnage_is_total(desk: Desk, route: Size, side: Side, price: Int) {
  require route < desk.route_count()
  claim desk.tonnage_at(route, side, price) == booked_at(desk.books, route, side, price)

  spec book = book_for(route, side)
  spec key = if side == :bid { -price } else { price }
  prove every source in desk.sources {
    quoted_at(source.quotes.contents(), route, side, price)
      == if -(1 << 31) <= key < rows.vacant {
        total_in(source.quotes.contents(), book, SortKey(key))
      } else {
        0
      }
  }
}

// A screen that applies the changes in order ends up with the ladder's row in each place.
pub proof fn screen_matches(desk: Desk, changes: [Change], route: Int, side: Side, position: Int) {
  require desk.is_told_by(changes, 0) and 0 <= route < desk.route_count() and 0 <= position < depth
  claim desk.row(route, side, position)
    == match changes.find_last_where(change => is_for(change, route, side, position)) {
      some(at) => changes[at].row
      none => desk.reported_row(route, side, position)
    }

  prove desk.are_complete(changes, 0, book_for(route, side))
}
