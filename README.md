# ladders
Keeps the best eight bids and offers for each shipping route, with the total tonnage at each price, from the changing quotes of several sources. It tells you which visible rows changed. A source that skips a message number is left out until it resends everything.

Add it to your project with `stet add PATH/TO/THIS/FOLDER freight/ladders`, and then:

```stet
import freight/ladders { Desk, Message, Quote }

fn main() {
  var desk = Desk(routes: 300, sources: 2)
  quote = Quote { id: 1, route: 7, side: :bid, price: 2410, tonnes: 170_000 }
  for source in 0..2 {
    outcome = desk.receive(Message { source, number: 1, event: :quote(quote) })
    if outcome is :excluded(reason) { Console.print("ask source {source} to resend: {reason}") }
  }

  for change in desk.take_changes() {
    shown = if change.row is some(row) { "{row.tonnes} t at {row.price}" } else { "empty" }
    Console.print("route {change.route}, {change.side.name} row {change.position}: {shown}")
  }
}
```

That prints `route 7, bid row 0: 340000 t at 2410`. demo/main.stet is a longer session, with a lost message. Build it with `stet build demo/main.stet -o tmp/demo`.

| Call | What it does |
|-|-|
| `Desk(routes, sources)` | Makes empty ladders. Routes and sources are numbered from 0. |
| `receive(message)` | Applies a `:quote` (new or changed), a `:withdrawal`, a `:resend` of all the source's quotes, or a `:heartbeat`. Returns `:applied`, `:stale`, `:excluded(reason)` or `:awaiting_resend`. |
| `receive_all(messages)` | The same for a batch, and faster in a large market. |
| `take_changes()` | Returns the rows that differ since the last call. `take_changes_into` reuses your list. |
| `ladder(route, side)` | Returns the visible rows, best first. |
| `is_excluded(source)` | Says whether the source has to resend. |
| `reset_source(source)` | For a disconnect or a restart. Excludes the source, and forgets its message numbers. |

Each source numbers its messages from 1. Prices are whole numbers within ±2,147,483,646, and a quote has up to 4,294,967,295 tonnes. A quote outside those limits, or for a route that the desk doesn't have, excludes its source as a gap would. So if you only follow some routes, pass the other quotes on as withdrawals of their ids, and leave them out of resends.

## How it works
Each side of each route has one eight-row ladder, with the totals of all sources. A message edits it with vector shuffles that open or close a place. The deeper prices wait in a reserve, which has a cell for each of the hundred or so prices just behind the ladder, and keeps any others sorted. When a source resends, its own ladders are built, and a bitonic network merges each with that of the other sources.

Each source's quotes are in a hash table. An ordinary quote takes about 15 bytes there, and a source with scattered ids or very large numbers takes about 26. The code for all that is in core/.

## Speed
These times are from one core of a shared 2.1 GHz Xeon with AVX-512, and include taking the changes. They vary by about a fifth from run to run. With only AVX2, add about 5%.

bench/busy_desk.stet plays 20 million messages from 6 sources over 600 routes, with 118,000 live quotes and about 100 resends. That takes 1.3 s, and the desk holds 2.9 MB.

| Feed | A message, singly | In batches of 10 to 200 |
|-|-:|-:|
| The usual one, with prices in cents and ids that count up | 70 ns | 60 ns |
| The same, with `take_changes` in place of `take_changes_into` | 78 ns | 65 ns |
| Random 64-bit ids | 85 ns | 70 ns |
| Prices that keep rising | 70 ns | 60 ns |
| Prices in steps of 1,000 | 135 ns | 130 ns |

So it pays to give prices in the coarsest unit that they're quoted in.

In bench/main.stet, each message goes to a random route.

| Routes | Sources | Live quotes, at most | A message, singly | In batches of 100 | One source's resend |
|-:|-:|-:|-:|-:|-:|
| 500 | 6 | 24,000 | 70 ns | 75 ns | 0.3 ms |
| 500 | 6 | 150,000 | 50 ns | 50 ns | 1 ms |
| 900 | 12 | 1,080,000 | 100 ns | 85 ns | 4 ms |
| 1 | 2 | 1,000,000 | 1,400 ns | 1,400 ns | 400 ms |

## What's proved
- `receive` calls a message stale exactly when its number is no higher than the highest recorded for its source, and then changes nothing.
- A message that skips a number leaves its source marked as excluded, unless it's a resend. While a source is so marked, `receive` applies none of its messages but a resend.
- In a sorted ladder, the search finds a price's right place. Opening or closing a place moves the other rows intact.
- Given two sorted rows of prices, the merge network returns the best eight, in order and once each. A source's tonnage is added to the row with the same price, and to no row whose price it lacks.
- The range check accepts exactly the quotes within the limits above.
- A quote that's packed into a hash table's slot unpacks to the numbers that went in.
- Comparing two ladders marks exactly the rows that differ.

## What's only tested
That those parts add up to the right ladders is tested, on random sessions against a plain sort of all live quotes (tests/model.tests), and on two million messages over 500 routes (test/full_size.stet). That covers finding a quote by its id, the order and totals of the rows, promotion from reserve, taking an excluded source's quotes off the ladders, resends, batches and the list of changes. test/busy_desk.stet also checks that a million messages of each feed above give the changes that they did before the package was tuned.

Totals are 64-bit, and are checked at run time, so they never wrap. Passing a source that the desk doesn't have panics, and so does asking for the ladder of an unknown route.
