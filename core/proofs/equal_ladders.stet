// The lemmas that two desks with the same quotes show the same ladders.

part of desk

spec fn have_same_quotes(a: Desk, b: Desk) -> Bool {
  a.sources.size == b.sources.size and every source in 0..a.sources.size {
    every id: u64 {
      keeps_quote(a.sources[source].live, b.sources[source].live, id)
    }
  }
}

spec fn have_same_ladders(a: Desk, b: Desk) -> Bool {
  a.books.size() == b.books.size()
    and every book in 0..a.books.size() { a.books.shown(book) == b.books.shown(book) }
}

proof fn quotes_decide_ladders(a: Desk, b: Desk) {
  require have_same_quotes(a, b) and a.books.size() == b.books.size()
  claim have_same_ladders(a, b)

  prove every book in 0..a.books.size() { a.books.shown(book) == b.books.shown(book) } by {
    prove every key: SortKey { a.books.total_at(book, key) == b.books.total_at(book, key) } by {
      quotes_decide_total(a.sources, b.sources, book, key)
    }

    totals_decide_ladder(a.books.top(book), b.books.top(book))
  }
}

proof fn quotes_decide_total(a: [Source], b: [Source], book: Int, key: SortKey) {
  require a.size == b.size
  require every source in 0..a.size {
    every id: u64 { keeps_quote(a[source].live, b[source].live, id) }
  }

  claim total_of(a, book, key) == total_of(b, book, key)

  prove every source in 0..a.size {
    total_in(a[source].live.quotes.contents(), book, key)
      == total_in(b[source].live.quotes.contents(), book, key)
  } by {
    equal_totals(a[source].live.quotes.contents(), b[source].live.quotes.contents(), book, key)
  }
}

proof fn totals_decide_ladder(a: Ladder, b: Ladder) {
  require a.is_valid() and b.is_valid()
  require every key: SortKey {
    if key <= a.last_key() and key <= b.last_key() { a.total_at(key) == b.total_at(key) }
  }

  claim a == b

  prove every k in 0..depth { a.keys[k] == b.keys[k] and a.tonnes[k] == b.tonnes[k] } by {
    if SortKey.of(min(a.keys[k], b.keys[k])) is some(key) {
      prove a.total_at(key) == b.total_at(key)
    }
  }
}
