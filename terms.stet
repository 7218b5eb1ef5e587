// The terms that the desk's claims use. None of this is compiled, and it shares no helper with the
// code, so that a slip in one can't hide in both.

part of ladders

// The total tonnage of all sources' live quotes at one price.
pub spec fn Desk.tonnage_at(self, route: Int, side: Side, price: Int) -> Int {
  @sources.sum(source => quoted_at(source.quotes.contents(), route, side, price))
}

spec fn quoted_at(contents: Contents, route: Int, side: Side, price: Int) -> Int {
  contents.entry_list().sum(entry => {
    quote = quote_of(entry.key, entry.value)
    if quote.route == route and quote.side == side and quote.price == price {
      quote.tonnes
    } else {
      0
    }
  })
}

// The quote that a placement stands for.
spec fn quote_of(id: u64, placed: Placement) -> Quote {
  is_bid = placed.book % 2 == 0
  Quote {
    id,
    route: placed.book / 2,
    side: if is_bid { :bid } else { :offer },
    price: if is_bid { -Int(placed.key) } else { placed.key },
    tonnes: placed.tonnes,
  }
}

pub spec fn is_better(side: Side, price: Int, other: Int) -> Bool {
  if side == :bid { price > other } else { price < other }
}
