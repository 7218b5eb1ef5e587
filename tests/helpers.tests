// The quotes and calls that the examples share.

import ladders {
  Desk, Event, Expiry, Message, Outcome, Quote, Row, Side, TimedEvent, TimedMessage, TimedQuote,
}

pub fn bid(id: u64, price: Int, tonnes: Int) -> Quote {
  Quote { id, route: 0, side: :bid, price, tonnes }
}

pub fn offer(id: u64, price: Int, tonnes: Int) -> Quote {
  Quote { ..bid(id, price, tonnes), side: :offer }
}

pub const bid_a = bid(1, 2400, 70_000)
pub const bid_b = bid(2, 2410, 50_000)
pub const bid_c = bid(3, 2390, 30_000)

pub fn until(time: Int?, quote: Quote) -> TimedQuote { TimedQuote { quote, until: time } }

pub fn send(edit desk: Desk, source: Int, number: u64, take event: Event) -> Outcome {
  desk.receive(Message { source, number, event })
}

pub fn send_timed(edit desk: Desk, source: Int, number: u64, take event: TimedEvent) -> Outcome {
  desk.receive_timed(TimedMessage { source, number, event })
}

// Returns one side of route 0 as pairs of price and tonnage.
pub fn pairs(desk: Desk, side: Side) -> List<(Int, Int)> {
  desk.ladder(0, side).map(row => (row.price, row.tonnes))
}

// Says whether the bids of route 0 are just these quotes, each on a row of its own.
pub fn shows(desk: Desk, quotes: [Quote]) -> Bool {
  desk.ladder(0, :bid) == quotes.map(quote => Row { price: quote.price, tonnes: quote.tonnes })
}

pub fn lapse(time: Int, source: Int, quote: Quote) -> Expiry {
  Expiry { time, source, cause: :lapse(quote) }
}

pub fn silence(time: Int, source: Int) -> Expiry { Expiry { time, source, cause: :silence } }
