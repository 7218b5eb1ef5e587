// Applies one source's messages to its own quotes, and to the books that all sources share.

part of desk

type Source {
  sequence: Sequence = Sequence(),
  live: Holdings = Holdings {},
  silence_limit: Int? = none,
  silent_since: Int = 0,  // The time of its latest new message or setting of its limit.
  // What it had at a disconnect that can still be undone. None of it is in the books or falls due.
  parked: Box<Holdings>? = none,
}

// An excluded source has no live quotes, and only an excluded one has parked quotes.
spec fn Source.is_valid(self) -> Bool {
  @live.is_valid()
    and (not @sequence.is_excluded or has_nothing(@live.quotes.contents()))
    and (if @silence_limit is some(limit) { limit >= 1 })
    and if @parked is some(parked) { @sequence.is_excluded and parked.is_valid() }
}

inline fn Source.apply(edit self, edit books: Books, message: Message, now: Int) -> Outcome {
  proved require @is_valid() and books.includes(@live.quotes)
  claim @is_valid() and keeps_others(old books, old @live.quotes, books, @live.quotes)
  claim if result is :stale | :awaiting_resend { identical(books, old books) }

  match @admit(message, now) {
    :apply => {}
    :stale => return :stale
    :still_excluded | :gap_while_excluded => return :awaiting_resend
    :gap => {
      _ = @exclude(edit books)
      return :excluded(:gap)
    }
  }

  @live.apply(edit books, message.event) catch reason {
    _ = @exclude(edit books)
    return :excluded(reason)
  }

  :applied
}

inline fn Holdings.apply(edit self, edit books: Books, event: Event) fails Reason {
  proved require @is_valid() and books.includes(@quotes)
  claim @is_valid() and keeps_others(old books, old @quotes, books, @quotes)
  claim succeeds == is_in_range(event, books.size() / 2)
  claim never fails :gap
  claim if succeeds {
    every id: u64 {
      quote_in(@quotes, id) == quote_after(event, id, quote_in(old @quotes, id))
    }
  }

  // A quote that's replaced or withdrawn takes its lapse time with it.
  claim if succeeds {
    every id: u64 {
      @lapses.time_of(id) == if affects(event, id) { none } else { (old @lapses).time_of(id) }
    }
  }

  match event {
    :quote(quote) => {
      put(edit books, edit @quotes, quote)
      @forget_lapse(quote.id)
    }
    :withdrawal(id) => {
      withdraw(edit books, edit @quotes, id)
      @forget_lapse(id)
    }
    :resend(resent) => {
      _ = @swap(edit books, Holdings { quotes: table_of(resent, books.size() / 2) })
    }
    :heartbeat => {}
  }
}

inline fn put(edit books: Books, edit quotes: Quotes, quote: Quote) fails Reason {
  proved require all_have_tonnage(quotes.contents()) and books.includes(quotes)
  claim all_have_tonnage(quotes.contents()) and keeps_others(old books, old quotes, books, quotes)

  quotes.prefetch(quote.id)
  placed = placement_of(quote, books.size() / 2)
  if placed.tonnes == 0 { return withdraw(edit books, edit quotes, quote.id) }

  // Adding comes first, so that no row closes and opens again when only the tonnage changes.
  books.add(placed)
  replaced = quotes.put(quote.id, placed)

  // The source's own totals move just as the books' do.
  prove every book in 0..books.size() {
    every key: SortKey {
      total_in(quotes.contents(), book, key)
        == total_in((old quotes).contents(), book, key)
          + share_of(placed, book, key)
          - share_of(replaced, book, key)
    }
  }

  if replaced is some(earlier) { books.subtract(earlier) }
}

inline fn withdraw(edit books: Books, edit quotes: Quotes, id: u64) {
  proved require all_have_tonnage(quotes.contents()) and books.includes(quotes)
  claim all_have_tonnage(quotes.contents()) and keeps_others(old books, old quotes, books, quotes)

  quotes.prefetch(id)
  if quotes.remove(id) is some(placed) { books.subtract(placed) }
}

simd fn table_of(resent: [Quote], route_count: Size) -> Quotes fails Reason {
  claim succeeds == resent.all(quote => fits(quote, route_count))
  claim never fails :gap
  claim if succeeds { all_have_tonnage(result.contents()) }
  claim if succeeds {
    every id: u64 { quote_in(result, id) == last_with_id(resent, id) }
  }

  var quotes = Quotes(resent.size)
  for at, quote in resent {
    // If an id comes twice, the later quote counts.
    invariant every id: u64 { quote_in(quotes, id) == last_with_id(resent[..at], id) }

    placed = placement_of(quote, route_count)
    _ = if placed.tonnes == 0 { quotes.remove(quote.id) } else { quotes.put(quote.id, placed) }
  }

  quotes.trim()  // Repeated ids and withdrawals haven't used their room.
  quotes
}

fn placement_of(quote: Quote, route_count: Size) -> Placement fails Reason {
  claim succeeds
    == (0 <= quote.route < route_count
      and -max_price <= quote.price <= max_price
      and 0 <= quote.tonnes <= max_tonnes)
  claim if succeeds {
    result.tonnes == quote.tonnes
      and result.key == if quote.side == :bid { -quote.price } else { quote.price }
  }

  claim if succeeds { quote_of(quote.id, result) == quote }

  if not 0 <= quote.route < route_count { fail :unknown_route(quote) }
  if not -max_price <= quote.price <= max_price { fail :bad_price(quote) }
  if not 0 <= quote.tonnes <= max_tonnes { fail :bad_tonnes(quote) }

  Placement {
    book: book_of(quote.route, quote.side),
    key: SortKey(quote.price * sign_of(quote.side)),
    tonnes: u32(quote.tonnes),
  }
}
