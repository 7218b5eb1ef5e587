// Times the package on made-up markets, and checks each one's final ladders against a plain sort.

import ladders { Change, Desk, Message, Quote, Side }
import random
import ./plain_sort { check_ladders }

const message_count = 2_000_000

// Each source has up to `quotes` quotes on each side of each route, among `prices` prices.
pub data Market { routes: Int, sources: Int, quotes: Int, prices: Int }

data Feed { opening: List<Message>, updates: List<Message>, closing: List<Quote> }

fn any_quote(edit rng: random.Rng, market: Market, id: Int) -> Quote {
  side = Side.all[id % 2]

  // Prices are thickest near the best one.
  distance = 1 + min(rng.below(market.prices), rng.below(market.prices))
  price = if side == :bid { 2500 - distance } else { 2500 + distance }
  Quote {
    id: u64(id),
    route: id / 2 % market.routes,
    side,
    price,
    tonnes: 5000 * (1 + rng.below(36)),
  }
}

// A fifth of the updates are withdrawals, and the rest add or reprice a quote on a random route.
fn make_feed(market: Market) -> Feed {
  var rng = random.new(1), numbers = List.filled(market.sources, u64(1))
  ids = market.routes * 2 * market.quotes
  var live =
    List.filled_by(market.sources, _ => List.filled_by(ids, id => any_quote(edit rng, market, id)))
  opening = List.filled_by(market.sources, source => Message {
    source,
    number: 1,
    event: :resend(live[source]),
  })

  var updates = List<Message>()
  for _ in 0..message_count {
    source = rng.below(market.sources)
    id = rng.below(ids)
    numbers[source] += 1
    if rng.below(5) == 0 {
      live[source][id].tonnes = 0
      updates.push(Message { source, number: numbers[source], event: :withdrawal(u64(id)) })
    } else {
      live[source][id] = any_quote(edit rng, market, id)
      updates.push(Message { source, number: numbers[source], event: :quote(live[source][id]) })
    }
  }

  Feed { opening, updates, closing: live.flat_map(quotes => quotes) }
}

// Returns the mean time for a message, with the changes taken after every `batch` of them.
fn play(edit desk: Desk, messages: [Message], batch: Int) -> F64 {
  var changes = List<Change>()
  start = Clock.monotonic()
  for group in messages.chunks(batch) {
    is_applied = if batch == 1 {
      desk.receive(group[0]) == :applied
    } else {
      desk.receive_all(group).all(outcome => outcome == :applied)
    }

    if not is_applied { panic("the feed has no gaps") }
    changes.clear()
    desk.take_changes_into(edit changes)
  }

  (Clock.monotonic() - start).float_seconds() / F64(messages.size)
}

pub fn measure(market: Market) {
  feed = make_feed(market)
  var line = "{market.routes} routes, {market.sources} sources, {market.quotes} quotes a side:"
  for batch in [1, 100] {
    var desk = Desk(market.routes, market.sources)
    resend = play(edit desk, feed.opening, 1)
    update = play(edit desk, feed.updates, batch)
    check_ladders(desk, feed.closing)
    if batch == 1 { line.add(" {(resend * 1e3).to_fixed(2)} ms a resend") }
    line.add(", {(update * 1e9).to_fixed(0)} ns a message in {batch}s")
  }

  Console.print(line)
}

fn main() {
  measure(Market { routes: 500, sources: 6, quotes: 4, prices: 30 })
  measure(Market { routes: 500, sources: 6, quotes: 25, prices: 60 })
  measure(Market { routes: 900, sources: 12, quotes: 50, prices: 200 })
  measure(Market { routes: 1, sources: 2, quotes: 250_000, prices: 1_000_000_000 })
}
