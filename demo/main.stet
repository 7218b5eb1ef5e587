// A desk that follows two brokers on two routes, and prints each row that a screen would redraw.

import ladders { Desk, Event, Message, Quote, Side }

const routes: List<Text> = ["Tubarao-Qingdao", "Santos-Rotterdam"]
const brokers: List<Text> = ["Anchor", "Beacon"]

// The prices are in cents a tonne.
fn quote(id: u64, route: Int, side: Side, price: Int, tonnes: Int) -> Quote {
  Quote { id, route, side, price, tonnes }
}

fn deliver(edit desk: Desk, source: Int, number: u64, news: Str, take event: Event) {
  Console.print("{brokers[source]} #{number} {news}")
  match desk.receive(Message { source, number, event }) {
    :applied => {}
    :stale => Console.print("  ignored, since it's old")
    :excluded(reason) => Console.print("  excluded ({reason}), so we ask for a resend")
    :awaiting_resend => Console.print("  ignored until the resend")
  }

  for change in desk.take_changes() {
    shown = if change.row is some(row) {
      "{row.tonnes.with_commas()} t at ${row.price / 100}.{(row.price % 100).zero_pad(2)}"
    } else {
      "empty"
    }

    Console.print("  {routes[change.route]} {change.side.name} {change.position + 1}: {shown}")
  }
}

fn main() {
  var desk = Desk(routes.size, brokers.size)
  ore = quote(1, 0, :bid, 2410, 170_000)
  grain = quote(2, 1, :offer, 3175, 60_000)

  deliver(edit desk, 0, 1, "bids for ore", :quote(ore))
  deliver(edit desk, 1, 1, "joins that bid", :quote(Quote { ..ore, tonnes: 80_000 }))
  deliver(edit desk, 1, 2, "offers for grain", :quote(grain))
  deliver(edit desk, 0, 2, "raises its bid", :quote(Quote { ..ore, price: 2425 }))
  deliver(edit desk, 0, 2, "arrives twice", :quote(Quote { ..ore, price: 2425 }))
  deliver(edit desk, 1, 4, "follows a lost message", :withdrawal(1))
  deliver(edit desk, 1, 5, "cuts its offer", :quote(Quote { ..grain, price: 3150 }))
  deliver(edit desk, 1, 6, "resends everything", :resend([Quote { ..grain, price: 3150 }]))
  deliver(edit desk, 0, 3, "withdraws its bid", :withdrawal(1))
}
