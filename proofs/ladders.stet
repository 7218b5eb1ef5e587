// Lemmas that tie the books' totals to the sources' quotes.

part of ladders

spec fn total_of(sources: [Source], book: Int, key: SortKey) -> Int {
  sources.sum(source => total_in(source.quotes.contents(), book, key))
}

// What the other sources have in the books is the same as before.
spec fn keeps_others(before: Books, had: Quotes, after: Books, has: Quotes) -> Bool {
  after.size() == before.size() and every book in 0..after.size() {
    every key: SortKey {
      after.total_at(book, key) - total_in(has.contents(), book, key)
        == before.total_at(book, key) - total_in(had.contents(), book, key)
    }
  }
}

proof fn books_include_source(desk: Desk, source: Int) {
  require 0 <= source < desk.sources.size
  claim desk.books.includes(desk.sources[source].quotes)
}

proof fn quoted_is_total(contents: Contents, route: Size, side: Side, price: Int) {
  spec book = 2 * route + if side == :bid { 0 } else { 1 }
  spec key = if side == :bid { -price } else { price }
  claim quoted_at(contents, route, side, price)
    == if -(1 << 31) <= key < rows.vacant { total_in(contents, book, SortKey(key)) } else { 0 }

  if -(1 << 31) <= key < rows.vacant { unfold total_in(contents, book, SortKey(key)) }
}

proof fn tonnage_is_total(desk: Desk, route: Size, side: Side, price: Int) {
  require route < desk.route_count()

  spec book = 2 * route + if side == :bid { 0 } else { 1 }
  spec key = if side == :bid { -price } else { price }
  claim desk.tonnage_at(route, side, price)
    == if -(1 << 31) <= key < rows.vacant { desk.books.total_at(book, SortKey(key)) } else { 0 }

  prove every source in desk.sources {
    quoted_at(source.quotes.contents(), route, side, price)
      == if -(1 << 31) <= key < rows.vacant {
        total_in(source.quotes.contents(), book, SortKey(key))
      } else {
        0
      }
  } by {
    quoted_is_total(source.quotes.contents(), route, side, price)
  }
}
