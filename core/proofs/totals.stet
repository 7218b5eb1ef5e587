// Terms and lemmas that tie the books' totals to the sources' quotes.

part of desk

spec fn total_of(sources: [Source], book: Int, key: SortKey) -> Int {
  sources.sum(source => total_in(source.live.quotes.contents(), book, key))
}

// What the other sources have in the books is the same as before.
spec fn keeps_others(before: Books, had: Quotes, after: Books, has: Quotes) -> Bool {
  after.size() == before.size()
    and after.reported == before.reported
    and every book in 0..after.size() {
      every key: SortKey {
        after.total_at(book, key) - total_in(has.contents(), book, key)
          == before.total_at(book, key) - total_in(had.contents(), book, key)
      }
    }
}

proof fn books_include_source(desk: Desk, source: Int) {
  require 0 <= source < desk.sources.size
  claim desk.books.includes(desk.sources[source].live.quotes)
}

// What the books hold at a price, which is nothing if no key stands for it.
spec fn booked_at(books: Books, route: Int, side: Side, price: Int) -> Int {
  key = if side == :bid { -price } else { price }
  if -(1 << 31) <= key < rows.vacant {
    books.total_at(book_for(route, side), SortKey(key))
  } else {
    0
  }
}

proof fn tonnage_is_total(desk: Desk, route: Size, side: Side, price: Int) {
  require route < desk.route_count()
  claim desk.tonnage_at(route, side, price) == booked_at(desk.books, route, side, price)

  spec book = book_for(route, side)
  spec key = if side == :bid { -price } else { price }
  prove every source in desk.sources {
    quoted_at(source.live.quotes.contents(), route, side, price)
      == if -(1 << 31) <= key < rows.vacant {
        total_in(source.live.quotes.contents(), book, SortKey(key))
      } else {
        0
      }
  }
}
