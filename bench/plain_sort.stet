// The check that the benchmarks end with.

import ladders { Desk, Quote, Row, Side }

// Panics unless each ladder is the top of a plain sort of these quotes.
pub fn check_ladders(desk: Desk, quotes: [Quote]) {
  var totals = List.filled(2 * desk.route_count(), Map<Int, Int>())
  for quote in quotes.filter(quote => quote.tonnes > 0) {
    totals[2 * quote.route + Int(quote.side)].get_or_insert(quote.price, 0) += quote.tonnes
  }

  for index, total in totals {
    side = Side.all[index % 2]
    rows = total.map((price, tonnes) => Row { price, tonnes })
    best = rows.sorted_by(row => if side == :bid { -row.price } else { row.price })
    if desk.ladder(index / 2, side) != best.first_items(8) { panic("a ladder is wrong") }
  }
}
