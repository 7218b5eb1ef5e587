// Examples of plain messages, and of the ladders and changes that they give, as a caller sees them.

import ladders { Change, Desk, Event, Outcome, Quote, Reason, Row, depth, max_price, max_tonnes }
import ./helpers { bid, bid_a, bid_b, bid_c, offer, pairs, send }

test "bids fall, offers rise, and each price has its total" {
  var desk = Desk(1, 2)
  expect send(edit desk, 0, 1, :resend([bid(1, 90, 5), bid(2, 95, 6), offer(3, 99, 7)])) == :applied
  expect send(edit desk, 1, 1, :resend([bid(1, 90, 10), offer(2, 97, 20), bid(3, -4, 30)]))
    == :applied
  expect pairs(desk, :bid) == [(95, 6), (90, 15), (-4, 30)]
  expect pairs(desk, :offer) == [(97, 20), (99, 7)]
}

test "a bid above an offer isn't matched with it" {
  var desk = Desk(1, 2)
  expect send(edit desk, 0, 1, :quote(bid_b)) == :applied
  expect send(edit desk, 1, 1, :quote(offer(1, 2400, 50_000))) == :applied
  expect pairs(desk, :bid) == [(2410, 50_000)] and pairs(desk, :offer) == [(2400, 50_000)]
}

test "a changed quote leaves nothing at its old price, side or route" {
  var desk = Desk(2, 1)
  expect send(edit desk, 0, 1, :quote(bid(7, 90, 5))) == :applied
  expect send(edit desk, 0, 2, :quote(bid(7, 90, 3))) == :applied
  expect pairs(desk, :bid) == [(90, 3)]
  expect send(edit desk, 0, 3, :quote(Quote { ..offer(7, 91, 4), route: 1 })) == :applied
  expect pairs(desk, :bid) == [] and desk.ladder(1, :offer) == [Row { price: 91, tonnes: 4 }]
}

test "withdrawing a visible price promotes the next from reserve" {
  var desk = Desk(1, 1)
  expect send(edit desk, 0, 1, :resend(List.filled_by(10, n => offer(u64(n), n, 100 + n))))
    == :applied
  expect send(edit desk, 0, 2, each(Event.withdrawal(0), :quote(offer(0, 0, 0)))) == :applied
  expect pairs(desk, :offer) == List.filled_by(8, n => (n + 1, 101 + n))
}

test "a source with a gap is left out until it resends everything" {
  var desk = Desk(1, 2)
  expect send(edit desk, 0, 1, :quote(bid(1, 90, 5))) == :applied
  expect send(edit desk, 1, 1, :quote(bid(1, 90, 6))) == :applied
  expect send(edit desk, 0, 3, :heartbeat) == :excluded(:gap)
  expect send(edit desk, 0, 2, :quote(bid(2, 91, 1))) == :stale
  expect send(edit desk, 0, 4, :quote(bid(3, 92, 1))) == :awaiting_resend
  expect desk.is_excluded(0) and pairs(desk, :bid) == [(90, 6)]

  expect send(edit desk, 0, 5, :resend([bid(3, 92, 1)])) == :applied
  expect send(edit desk, 0, 6, :withdrawal(1)) == :applied
  expect not desk.is_excluded(0) and pairs(desk, :bid) == [(92, 1), (90, 6)]
}

test "a quote that's out of range excludes its source, even partway through a resend" {
  reason = each(
    Reason.unknown_route(Quote { ..bid(1, 1, 1), route: 1 }),
    :unknown_route(Quote { ..bid(1, 1, 1), route: -1 }),
    :bad_price(offer(1, max_price + 1, 1)),
    :bad_price(bid(1, -max_price - 1, 1)),
    :bad_price(bid(1, Int.min_value(), 1)),
    :bad_tonnes(bid(1, 1, -1)),
    :bad_tonnes(bid(1, 1, max_tonnes + 1)),
  )
  bad = match reason {
    :unknown_route(quote) | :bad_price(quote) | :bad_tonnes(quote) => quote
    :gap => panic("each case has a quote")
  }

  var desk = Desk(1, 1)
  expect send(edit desk, 0, 1, :quote(bid(1, 90, 5))) == :applied
  expect send(edit desk, 0, 2, each(Event.quote(bad), :resend([bid(2, 80, 5), bad])))
    == :excluded(reason)
  expect desk.is_excluded(0) and pairs(desk, :bid) == []
}

test "the widest prices are shown, and totals pass 32 bits exactly" {
  var desk = Desk(1, 3)
  for source in 0..3 {
    quotes = [max_price, -max_price].flat_map(price => [
      bid(u64(price + max_price), price, max_tonnes),
      offer(u64(price + max_price + 1), price, max_tonnes),
    ])
    expect send(edit desk, source, 1, :resend(quotes)) == :applied
  }

  expect send(edit desk, 2, 3, :heartbeat) == :excluded(:gap)
  expect pairs(desk, :bid) == [(max_price, 8_589_934_590), (-max_price, 8_589_934_590)]
  expect pairs(desk, :offer) == pairs(desk, :bid).reversed()
}

test "only the rows that differ are reported" {
  var desk = Desk(1, 1)
  quotes = List.filled_by(9, n => offer(u64(n), n, 10))
  expect send(edit desk, 0, 1, :resend(quotes)) == :applied
  expect desk.take_changes().size == depth and desk.take_changes() == []

  // Neither a change in reserve nor one that's undone can be seen.
  expect send(edit desk, 0, 2, :quote(offer(8, 8, 99))) == :applied
  expect send(edit desk, 0, 4, :heartbeat) == :excluded(:gap)
  expect send(edit desk, 0, 5, :resend(quotes)) == :applied
  expect desk.take_changes() == []

  expect send(edit desk, 0, 6, :withdrawal(6)) == :applied
  expect desk.take_changes() == [
    Change { route: 0, side: :offer, position: 6, row: Row { price: 7, tonnes: 10 } },
    Change { route: 0, side: :offer, position: 7, row: Row { price: 8, tonnes: 10 } },
  ]

  expect send(edit desk, 0, 7, :withdrawal(8)) == :applied
  expect desk.take_changes() == [Change { route: 0, side: :offer, position: 7, row: none }]
}

test "a source that's reset can start its numbers again, with a resend" {
  var desk = Desk(1, 1)
  expect send(edit desk, 0, 500, :resend([bid(1, 90, 5)])) == :applied
  desk.reset_source(0)
  expect desk.is_excluded(0) and pairs(desk, :bid) == []
  expect send(edit desk, 0, 1, :quote(bid(2, 91, 5))) == :awaiting_resend
  expect send(edit desk, 0, 2, :resend([bid(3, 92, 5)])) == :applied
  expect pairs(desk, :bid) == [(92, 5)]
}

test "a number that's too high holds up a source's resends until it's reset" {
  var desk = Desk(1, 1)
  desk.reset_source(0)
  (high, lower) = each((u64(501), u64(500)), (u64.max_value(), u64(501)))
  expect send(edit desk, 0, high, :heartbeat) == :awaiting_resend
  expect send(edit desk, 0, each(1, lower), :resend([bid(1, 90, 5)])) == :stale
    and desk.is_excluded(0)
  desk.reset_source(0)
  expect send(edit desk, 0, 1, :resend([bid(1, 90, 5)])) == :applied
    and pairs(desk, :bid) == [(90, 5)]
}

test "a quote for 0 tonnes has to be in range too" {
  var desk = Desk(1, 1)
  bad = Quote { ..bid(1, 90, 0), route: 1 }
  expect send(edit desk, 0, 1, each(Event.quote(bad), :resend([bad])))
    == :excluded(:unknown_route(bad))
}

test "after a disconnect, a repeated or late resend doesn't bring back a withdrawn quote" {
  var desk = Desk(1, 1)
  expect send(edit desk, 0, 1, :resend([bid(1, 90, 5)])) == :applied
  (old_number, outcome) = each((u64(1), Outcome.applied), (u64(2), Outcome.excluded(:gap)))
  expect send(edit desk, 0, old_number + 1, :withdrawal(1)) == outcome
  desk.exclude_source(0)
  expect send(edit desk, 0, old_number, :resend([bid(1, 90, 5)])) == :stale
  expect desk.is_excluded(0) and pairs(desk, :bid) == []
}

test "a snapshot with the number that showed a gap brings its source back" {
  var desk = Desk(1, 2)
  expect send(edit desk, 1, 1, :quote(bid_a)) == :applied
  expect send(edit desk, 0, 1, :quote(bid_a)) == :applied
  expect send(edit desk, 0, 3, :quote(bid_b)) == :excluded(:gap)
  _ = desk.take_changes()

  expect send(edit desk, 0, 3, :resend([bid_a, bid_b])) == :applied and not desk.is_excluded(0)
  expect desk.take_changes() == [
    Change { route: 0, side: :bid, position: 0, row: Row { price: 2410, tonnes: 50_000 } },
    Change { route: 0, side: :bid, position: 1, row: Row { price: 2400, tonnes: 140_000 } },
  ]

  expect send(edit desk, 0, 4, :withdrawal(2)) == :applied
    and pairs(desk, :bid) == [(2400, 140_000)]
}

test "a snapshot has to include the messages that were ignored while it was awaited" {
  var desk = Desk(1, 2)
  expect send(edit desk, 0, 1, :quote(bid_a)) == :applied
  expect send(edit desk, 0, 3, :quote(bid_b)) == :excluded(:gap)
  expect send(edit desk, 0, 4, :withdrawal(1)) == :awaiting_resend
  expect send(edit desk, 0, 3, :resend([bid_a, bid_b])) == :stale and pairs(desk, :bid) == []
  expect send(edit desk, 0, 4, :resend([bid_b])) == :applied
    and pairs(desk, :bid) == [(2410, 50_000)]
}

test "a source that disconnects straight after a resend needs a higher number" {
  var desk = Desk(1, 2)
  expect send(edit desk, 0, 1, :quote(bid_a)) == :applied
  desk.exclude_source(0)
  expect send(edit desk, 0, 1, :resend([bid_a])) == :applied
  expect send(edit desk, 0, 1, :resend([bid_b])) == :stale
  expect send(edit desk, 0, 1, :quote(bid_b)) == :stale

  desk.exclude_source(0)
  expect send(edit desk, 0, 1, :resend([bid_a])) == :stale
  expect desk.is_excluded(0) and pairs(desk, :bid) == []
  expect send(edit desk, 0, 2, :heartbeat) == :awaiting_resend
  expect send(edit desk, 0, 2, :resend([bid_a])) == :applied
    and pairs(desk, :bid) == [(2400, 70_000)]
}

test "a source in good standing may resend once with its latest number" {
  var desk = Desk(1, 2)
  expect send(edit desk, 0, 1, :quote(bid_a)) == :applied
  expect send(edit desk, 0, 2, :quote(bid_b)) == :applied
  _ = desk.take_changes()
  expect send(edit desk, 0, 2, :resend([bid_a, bid_b])) == :applied and desk.take_changes() == []
  expect send(edit desk, 0, 2, :resend([bid_a])) == :stale

  expect send(edit desk, 0, 3, :heartbeat) == :applied
  expect send(edit desk, 0, 3, :resend([bid_a])) == :applied
  expect desk.take_changes() == [
    Change { route: 0, side: :bid, position: 0, row: Row { price: 2400, tonnes: 70_000 } },
    Change { route: 0, side: :bid, position: 1, row: none },
  ]
}

test "a refused resend uses up its number, until a reset" {
  var desk = Desk(1, 2)
  bad = Quote { ..bid_b, route: 1 }
  expect send(edit desk, 0, 1, :quote(bid_a)) == :applied
  expect send(edit desk, 0, 1, :resend([bid_a, bad])) == :excluded(:unknown_route(bad))
  expect send(edit desk, 0, 1, :resend([bid_a])) == :stale and pairs(desk, :bid) == []

  desk.reset_source(0)
  expect send(edit desk, 0, 1, :heartbeat) == :awaiting_resend
  expect send(edit desk, 0, 1, :resend([bid_a])) == :applied
}

test "a snapshot may have the highest or the lowest number that there is" {
  var desk = Desk(1, 2)
  number: u64 = each(u64.max_value(), 0)
  expect send(edit desk, 0, number, :heartbeat) == :excluded(:gap)
  expect send(edit desk, 0, number, :resend([bid_a])) == :applied
  expect send(edit desk, 0, number, :resend([bid_a])) == :stale
  expect pairs(desk, :bid) == [(2400, 70_000)]
}

test "held messages follow on from a snapshot, wherever among them it was taken" {
  var desk = Desk(1, 1)
  expect send(edit desk, 0, 3, :quote(bid_a)) == :excluded(:gap)

  // These are messages 4 to 6, and the source's quotes after each of 3 to 6.
  held: List<Event> = [:quote(bid_b), :withdrawal(1), :quote(bid_c)]
  snapshots: List<List<Quote>> = [[bid_a], [bid_a, bid_b], [bid_b], [bid_b, bid_c]]
  included = each(0..snapshots.size)
  expect send(edit desk, 0, u64(3 + included), :resend(snapshots[included])) == :applied
  for at, event in held {
    expect send(edit desk, 0, u64(4 + at), event) == if at < included { :stale } else { :applied }
  }

  expect not desk.is_excluded(0) and pairs(desk, :bid) == [(2410, 50_000), (2390, 30_000)]
}

test "changes are added after what the caller's list already has" {
  var desk = Desk(1, 1), changes = List<Change>()
  expect send(edit desk, 0, 1, :quote(bid(1, 90, 5))) == :applied
  desk.take_changes_into(edit changes)
  expect send(edit desk, 0, 2, :withdrawal(1)) == :applied
  for _ in 0..each(1, 2) { desk.take_changes_into(edit changes) }
  expect changes == [
    Change { route: 0, side: :bid, position: 0, row: Row { price: 90, tonnes: 5 } },
    Change { route: 0, side: :bid, position: 0, row: none },
  ]
}

// A narrow slot has room for 2,048 routes, and a wide one for 16,384.
test "each route of a very large desk keeps its own quotes" {
  routes = 16_400
  first_id: u64 = each(u64(0), 1 << 63)
  quotes = List.filled_by(routes, route => Quote {
    ..offer(first_id + u64(route), route, 1 + route),
    route,
  })

  var desk = Desk(routes, 1)
  expect send(edit desk, 0, 1, :resend(quotes)) == :applied
  expect desk.take_changes() == quotes.map(quote => Change {
    route: quote.route,
    side: :offer,
    position: 0,
    row: Row { price: quote.price, tonnes: quote.tonnes },
  })

  for at, quote in quotes {
    expect desk.ladder(quote.route, :offer) == [Row { price: quote.price, tonnes: quote.tonnes }]
    expect send(edit desk, 0, u64(2 + at), :withdrawal(quote.id)) == :applied
    expect desk.take_changes()
      == [Change { route: quote.route, side: :offer, position: 0, row: none }]
  }
}
