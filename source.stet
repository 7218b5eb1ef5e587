// Applies one source's messages to its own quotes, and to the books that all sources share.

part of ladders

// An excluded source has no quotes, here or in any book.
type Source { sequence: Sequence, quotes: Quotes }

inline fn Source.apply(edit self, edit books: Books, message: Message) -> Outcome {
  match @sequence.admit(message.number, message.event is :resend(_)) {
    :apply => {}
    :stale => return :stale
    :still_excluded => return :awaiting_resend
    :gap => return @exclude(edit books, :gap)
  }

  apply_event(edit books, edit @quotes, message.event) catch reason {
    return @exclude(edit books, reason)
  }

  :applied
}

fn Source.exclude(edit self, edit books: Books, reason: Reason) -> Outcome {
  @sequence.exclude()
  swap_quotes(edit books, edit @quotes, Quotes())
  :excluded(reason)
}

inline fn apply_event(edit books: Books, edit quotes: Quotes, event: Event) fails Reason {
  match event {
    :quote(quote) => put(edit books, edit quotes, quote)
    :withdrawal(id) => withdraw(edit books, edit quotes, id)
    :resend(resent) => swap_quotes(edit books, edit quotes, table_of(resent, books.size() / 2))
    :heartbeat => {}
  }
}

inline fn put(edit books: Books, edit quotes: Quotes, quote: Quote) fails Reason {
  quotes.prefetch(quote.id)
  placed = placement_of(quote, books.size() / 2)
  if placed.tonnes == 0 { return withdraw(edit books, edit quotes, quote.id) }

  // Adding comes first, so that no row closes and opens again when only the tonnage changes.
  books.add(placed)
  if quotes.put(quote.id, placed) is some(replaced) { books.subtract(replaced) }
}

inline fn withdraw(edit books: Books, edit quotes: Quotes, id: u64) {
  quotes.prefetch(id)
  if quotes.remove(id) is some(placed) { books.subtract(placed) }
}

fn swap_quotes(edit books: Books, edit quotes: Quotes, take incoming: Quotes) {
  books.swap_source(quotes, incoming)
  quotes = incoming
}

simd fn table_of(resent: [Quote], route_count: Size) -> Quotes fails Reason {
  var quotes = Quotes(resent.size)
  for quote in resent {
    placed = placement_of(quote, route_count)
    _ = if placed.tonnes == 0 { quotes.remove(quote.id) } else { quotes.put(quote.id, placed) }
  }

  quotes
}

fn placement_of(quote: Quote, route_count: Size) -> Placement fails Reason {
  claim succeeds
    == (0 <= quote.route < route_count
      and -max_price <= quote.price <= max_price
      and 0 <= quote.tonnes <= max_tonnes)
  claim if succeeds {
    result.tonnes == quote.tonnes
      and result.key == if quote.side == :bid { -quote.price } else { quote.price }
  }

  if not 0 <= quote.route < route_count { fail :unknown_route(quote) }
  if not -max_price <= quote.price <= max_price { fail :bad_price(quote) }
  if not 0 <= quote.tonnes <= max_tonnes { fail :bad_tonnes(quote) }

  Placement {
    book: book_of(quote.route, quote.side),
    key: SortKey(quote.price * sign_of(quote.side)),
    tonnes: u32(quote.tonnes),
  }
}
