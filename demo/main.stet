// A desk that follows two brokers on two routes, and prints each row that a screen would redraw.

import ladders { Desk, Event, Message, Outcome, Quote, Side, TimedMessage, TimedQuote }

const routes: List<Text> = ["Tubarao-Qingdao", "Santos-Rotterdam"]
const brokers: List<Text> = ["Anchor", "Beacon"]

// The prices are in cents a tonne.
fn quote(id: u64, route: Int, side: Side, price: Int, tonnes: Int) -> Quote {
  Quote { id, route, side, price, tonnes }
}

fn deliver(edit desk: Desk, source: Int, number: u64, news: Str, take event: Event) {
  Console.print("{brokers[source]} #{number} {news}")
  show_outcome(desk.receive(Message { source, number, event }))
  show_changes(edit desk)
}

// The times are in minutes.
fn deliver_timed(edit desk: Desk, source: Int, number: u64, news: Str, timed: TimedQuote) {
  Console.print("{brokers[source]} #{number} {news}")
  show_outcome(desk.receive_timed(TimedMessage { source, number, event: :quote(timed) }))
  show_changes(edit desk)
}

// A real caller would set a timer for that time.
fn wait_until_due(edit desk: Desk) {
  time = desk.next_due() else return
  Console.print("Minute {time} comes")
  for expiry in desk.advance_to(time) {
    broker = brokers[expiry.source]
    match expiry.cause {
      :lapse(lapsed) => Console.print("  {broker}'s quote {lapsed.id} has lapsed")
      :silence => Console.print("  {broker} has fallen silent, so we ask for a resend")
    }
  }

  show_changes(edit desk)
}

fn show_outcome(outcome: Outcome) {
  match outcome {
    :applied => {}
    :stale => Console.print("  ignored, since it's old")
    :excluded(reason) => Console.print("  excluded ({reason}), so we ask for a resend")
    :awaiting_resend => Console.print("  ignored until the resend")
  }
}

fn show_changes(edit desk: Desk) {
  for change in desk.take_changes() {
    shown = if change.row is some(row) {
      "{row.tonnes.with_commas()} t at ${row.price / 100}.{(row.price % 100).zero_pad(2)}"
    } else {
      "empty"
    }

    Console.print("  {routes[change.route]} {change.side.name} {change.position + 1}: {shown}")
  }
}

fn main() {
  var desk = Desk(routes.size, brokers.size)
  ore = quote(1, 0, :bid, 2410, 170_000)
  grain = quote(2, 1, :offer, 3175, 60_000)

  deliver(edit desk, 0, 1, "bids for ore", :quote(ore))
  deliver(edit desk, 1, 1, "joins that bid", :quote(Quote { ..ore, tonnes: 80_000 }))
  deliver(edit desk, 1, 2, "offers for grain", :quote(grain))
  deliver(edit desk, 0, 2, "raises its bid", :quote(Quote { ..ore, price: 2425 }))
  deliver(edit desk, 0, 2, "arrives twice", :quote(Quote { ..ore, price: 2425 }))
  deliver(edit desk, 1, 4, "follows a lost message", :withdrawal(1))
  deliver(edit desk, 1, 5, "cuts its offer", :quote(Quote { ..grain, price: 3150 }))
  deliver(edit desk, 1, 6, "resends everything", :resend([Quote { ..grain, price: 3150 }]))
  deliver(edit desk, 0, 3, "withdraws its bid", :withdrawal(1))

  desk.set_silence_limit(1, 45)
  deliver_timed(edit desk, 0, 4, "bids until minute 30", TimedQuote { quote: ore, until: 30 })
  wait_until_due(edit desk)
  wait_until_due(edit desk)
}
