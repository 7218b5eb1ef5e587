// The terms that the desk's claims use for live quotes, and for what an event does to them.
//
// Nothing in this folder is compiled. It works out books and prices for itself, so that a slip in
// the code's own arithmetic can't hide in the claims too.

part of desk

// The source's live quote with this id, if it has one.
pub spec fn Desk.live_quote(self, source: Int, id: u64) -> Quote? {
  if @sources.get(source) is some(found) { quote_in(found.live.quotes, id) } else { none }
}

// The total tonnage of all sources' live quotes at one price.
pub spec fn Desk.tonnage_at(self, route: Int, side: Side, price: Int) -> Int {
  @sources.sum(source => quoted_at(source.live.quotes.contents(), route, side, price))
}

spec fn quote_in(quotes: Quotes, id: u64) -> Quote? {
  if quotes.contents().get(id) is some(placed) { quote_of(id, placed) } else { none }
}

spec fn quoted_at(contents: Contents, route: Int, side: Side, price: Int) -> Int {
  contents.entry_list().sum(entry => {
    quote = quote_of(entry.key, entry.value)
    if quote.route == route and quote.side == side and quote.price == price {
      quote.tonnes
    } else {
      0
    }
  })
}

// The quote that a placement stands for.
spec fn quote_of(id: u64, placed: Placement) -> Quote {
  is_bid = placed.book % 2 == 0
  Quote {
    id,
    route: placed.book / 2,
    side: if is_bid { :bid } else { :offer },
    price: if is_bid { -Int(placed.key) } else { placed.key },
    tonnes: placed.tonnes,
  }
}

spec fn book_for(route: Int, side: Side) -> Int {
  2 * route + if side == :bid { 0 } else { 1 }
}

pub spec fn is_better(side: Side, price: Int, other: Int) -> Bool {
  if side == :bid { price > other } else { price < other }
}

// Says whether all of an event's quotes are ones that a desk with this many routes can hold.
pub spec fn is_in_range(event: Event, route_count: Int) -> Bool {
  match event {
    :quote(quote) => fits(quote, route_count)
    :resend(quotes) => quotes.all(quote => fits(quote, route_count))
    :withdrawal(_) | :heartbeat => true
  }
}

spec fn fits(quote: Quote, route_count: Int) -> Bool {
  0 <= quote.route < route_count
    and -max_price <= quote.price <= max_price
    and 0 <= quote.tonnes <= max_tonnes
}

// Says whether the event replaces or withdraws any quote that has this id.
pub spec fn affects(event: Event, id: u64) -> Bool {
  match event {
    :quote(quote) => quote.id == id
    :withdrawal(withdrawn) => withdrawn == id
    :resend(_) => true
    :heartbeat => false
  }
}

// The live quote that an id has after an event, given the one that it had before.
pub spec fn quote_after(event: Event, id: u64, before: Quote?) -> Quote? {
  match event {
    :quote(quote) => if quote.id == id { if_live(quote) } else { before }
    :withdrawal(withdrawn) => if withdrawn == id { none } else { before }
    :resend(quotes) => last_with_id(quotes, id)
    :heartbeat => before
  }
}

spec fn last_with_id(quotes: [Quote], id: u64) -> Quote? {
  last = quotes.last() else return none
  if last.id == id { if_live(last) } else { last_with_id(quotes[..quotes.size - 1], id) }
}

spec fn if_live(quote: Quote) -> Quote? {
  if quote.tonnes == 0 { none } else { quote }
}

spec fn keeps_quote(before: Holdings, after: Holdings, id: u64) -> Bool {
  after.quotes.contents().get(id) == before.quotes.contents().get(id)
    and after.lapses.time_of(id) == before.lapses.time_of(id)
}

// The desks have the same routes and sources, and all but one source are just as they were.
spec fn differ_only_in(before: Desk, after: Desk, source: Int) -> Bool {
  after.books.size() == before.books.size()
    and after.sources.size == before.sources.size
    and every other in 0..after.sources.size {
      other == source or identical(after.sources[other], before.sources[other])
    }
}
