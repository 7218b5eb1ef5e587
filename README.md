# ladders
This Stet package is for a shipbroker's desk that follows freight quotes from several sources. For each side of each route it keeps a *ladder*, which has the best eight prices and the total tonnage at each. You pass it the sources' messages, and it tells you which rows to redraw. If a source skips a message number, it's *excluded*, and its quotes stay off the ladders until it resends them all. A source that isn't excluded is *in good standing*.

## Getting started
Add the package to your project with `stet add PATH/TO/THIS/FOLDER freight/ladders`. Put this in src/main.stet, and run it with `stet run`.

```stet
import freight/ladders { Desk, Message, Quote }

fn main() {
  var desk = Desk(routes: 300, sources: 2)
  quote = Quote { id: 1, route: 7, side: :bid, price: 2410, tonnes: 170_000 }
  for source in 0..2 {
    outcome = desk.receive(Message { source, number: 1, event: :quote(quote) })
    if outcome is :excluded(reason) { Console.print("ask source {source} to resend: {reason}") }
  }

  for change in desk.take_changes() {
    shown = if change.row is some(row) { "{row.tonnes} t at {row.price}" } else { "empty" }
    Console.print("route {change.route}, {change.side.name} row {change.position}: {shown}")
  }
}
```

That prints `route 7, bid row 0: 340000 t at 2410`. For a longer session, run `stet run demo/main.stet` in this folder. Read [Limits and warnings](#limits-and-warnings) before you connect a real feed.

| Call | What it does |
|-|-|
| `Desk(routes, sources)` | Makes empty ladders. Routes and sources are numbered from 0. |
| `receive(message)` | Applies a `:quote` (new or changed), a `:withdrawal`, a `:resend` of all the source's quotes, or a `:heartbeat`. Returns `:applied`, `:stale`, `:excluded(reason)` or `:awaiting_resend`. |
| `receive_timed(message)` | Does the same, but each quote is a `TimedQuote`, which may have a lapse time. |
| `receive_all(messages)`, `receive_all_timed(messages)` | Do the same for a batch. `receive_all` is faster than single calls in a large market. |
| `take_changes()` | Returns the rows that differ since the last call, grouped by ladder with the best row first. `take_changes_into` adds them to a list of yours. |
| `ladder(route, side)` | Returns the visible rows, best first. |
| `is_excluded(source)` | Says whether the source's quotes are being left out. |
| `exclude_source(source)` | Excludes a source that has disconnected, and remembers its message numbers. |
| `reconnect_source(source)` | Undoes a disconnect without a resend, and says whether it could. |
| `reset_source(source)` | Excludes a source that has restarted, and forgets its message numbers. |
| `set_silence_limit(source, limit)` | Sets how long the source may be silent. `none` removes the limit. |
| `now()`, `advance_to(time)` | Read the desk's time, and move it on. Advancing returns what fell due. |
| `next_due()` | Returns the earliest time to which advancing would report something, or none. Any message can change it. |

Each source numbers its messages from 1. A message is `:stale`, and changes nothing, unless its number is above the highest seen from its source or it's the first resend with that highest number. A quote for 0 tonnes is a withdrawal, and if a resend has an id twice, the later quote counts.

## Lapses and silence
The desk has a time, which is an Int in a unit of your choice. It starts at 0, and only you move it.

```stet
import freight/ladders { Desk, Quote, TimedMessage, TimedQuote }

fn main() {
  var desk = Desk(routes: 300, sources: 2)
  desk.set_silence_limit(0, 60)
  quote = Quote { id: 1, route: 7, side: :bid, price: 2410, tonnes: 170_000 }
  timed = TimedQuote { quote, until: 45 }
  outcome = desk.receive_timed(TimedMessage { source: 0, number: 1, event: :quote(timed) })
  if outcome is :excluded(reason) { Console.print("ask source 0 to resend: {reason}") }

  // A real caller would set a timer for that time, and take the changes after advancing.
  while desk.next_due() is some(time) {
    for expiry in desk.advance_to(time) {
      match expiry.cause {
        :lapse(lapsed) => Console.print("at {expiry.time}, quote {lapsed.id} lapsed")
        :silence => Console.print("at {expiry.time}, ask source {expiry.source} to resend")
      }
    }
  }
}
```

That prints `at 45, quote 1 lapsed`, and then `at 60, ask source 0 to resend`.

A quote lapses, as if it were withdrawn, when the time reaches its `until`. That uses no message number, and the rows that change come from `take_changes`, as usual. A quote that arrives at or after its lapse time counts as a withdrawal, even in a resend, and isn't reported. You can mix timed and plain messages. A quote that replaces another has only its own lapse time, so one that comes through `receive` never lapses.

A source's silence counts from its latest message that wasn't stale, or from when its limit was last set, if that's later. When it reaches the limit, a source in good standing is excluded until it resends, and its quotes that would have lapsed later aren't reported. A limit outlasts exclusions and resets.

Reports come in order of time. At the same time, lapses come first, by source and then id, and then silences, by source.

## Recovering from a snapshot
A snapshot has all of a source's quotes, and bears the number of the last message that it includes. To recover from one while the feed runs on:

1. Hold back that source's messages.
2. Fetch the snapshot.
3. Pass it on as a `:resend`, with its own number. If it's `:stale`, keep holding and fetch a newer one.
4. Pass on what you held, in order. Messages that the snapshot includes are `:stale`, and the rest follow on from it.

## Reconnecting
If a line drops, and the source then carries on from where it stopped, you can bring its quotes back without a resend. These steps never show a quote that was withdrawn while the line was down:

1. When the line drops, call `exclude_source`, and take the changes. Drop any snapshot that was already on its way.
2. When it comes back, wait for the source's first message on the new line. If your feed replays what you missed, wait for all of that.
3. Call `reconnect_source`, and then pass on what you waited for. Don't take the changes or read a ladder in between. If anything was lost, the source is excluded for a gap.
4. If all that you passed on was `:stale`, you've learned nothing about what was lost. So call `exclude_source` again, and go back to waiting.
5. Only now take the changes.

```stet
import freight/ladders { Desk, Message, Quote }

fn main() {
  var desk = Desk(routes: 300, sources: 2)
  quote = Quote { id: 1, route: 7, side: :bid, price: 2410, tonnes: 170_000 }
  outcome = desk.receive(Message { source: 0, number: 1, event: :quote(quote) })
  if outcome is :excluded(reason) { Console.print("ask source 0 to resend: {reason}") }
  redraw(edit desk)

  // The line drops. Message 2, which withdraws that quote, is lost.
  desk.exclude_source(0)
  redraw(edit desk)

  // The line is back, and its first message has arrived. Only now reconnect.
  first = Message { source: 0, number: 3, event: :heartbeat }
  _ = desk.reconnect_source(0)  // After a no, the outcome says what to do too.
  match desk.receive(first) {
    :applied => Console.print("source 0 is back")
    :stale => desk.exclude_source(0)  // Try again with its next message.
    :excluded(_) | :awaiting_resend => Console.print("ask source 0 to resend")
  }

  redraw(edit desk)
}

fn redraw(edit desk: Desk) {
  for change in desk.take_changes() {
    shown = if change.row is some(row) { "{row.tonnes} t at {row.price}" } else { "empty" }
    Console.print("row {change.position}: {shown}")
  }
}
```

That prints `row 0: 170000 t at 2410`, `row 0: empty` and `ask source 0 to resend`. Had nothing been lost, the first message would have been number 2, and the quote would be back.

`reconnect_source` says yes if all of these hold. Otherwise it says no, and changes nothing.
- The source was in good standing when you disconnected it, and hasn't been reset or reconnected since.
- Every message that you've passed on from it since then was stale, or was the next heartbeat. Until you reconnect it, its quotes, withdrawals and heartbeats are ignored, as `:awaiting_resend`.
- Its silence is short of its limit, if it has one. Silence runs on through a disconnect and a reconnect, though a disconnected source is never reported as silent. After a no for silence, the next heartbeat, or setting or removing the limit, can still lead to a yes.

After a yes, the source is in good standing, and each quote is back with its id and its lapse time. One that lapsed meanwhile stays gone, and isn't reported. Reconnecting uses no message number.

## Limits and warnings
- **A quote has to be in range.** Prices are whole numbers within ±2,147,483,646, and a quote has from 0 to 4,294,967,295 tonnes. Any other quote excludes its source, and so does one for a route that the desk doesn't have. So if you only follow some routes, pass the other quotes on as withdrawals of their ids, and leave them out of resends.
- **The desk can't tell that a source has restarted.** Its new messages are `:stale` only until their numbers catch up with the old ones. Then the ladders mix dead quotes with new ones, and no outcome shows it. So learn of a restart from the feed itself, as from a new login, and call `reset_source`. Don't reconnect such a source, even if the restart looked like a dropped line. After the reset, pass on nothing that it sent before the restart.
- **A late message doesn't close a gap.** If your network reorders messages, put them in order first.
- **One message with too high a number makes the later ones stale,** resends included. `reset_source` is the way out.
- **A resend's number only counts once,** whether it was applied or refused. So a source that disconnects or falls silent after a resend, with nothing sent since, can't come back by sending the same snapshot. Nor can one whose resend had a bad quote. It needs a higher number, and a snapshot taken after its next message, even a heartbeat, will do.
- **The desk can't tell when a snapshot was sent.** One that you pass on after a disconnect shows the source's quotes while its line is still down, so drop it.
- **A yes from `reconnect_source` doesn't mean that nothing was lost.** The desk only learns of a loss when a later number arrives, and until then it shows the old quotes. So follow the steps above.
- **The desk goes by its own time, and not by your clock.** Advance to the present before you pass on a message, set a limit or reconnect.
- **The time never goes back,** so advancing to the same or an earlier time does nothing. Once you've advanced too far by mistake, a quote that lapses before that time is `:applied` but never shown, and no more sources fall silent until your clock catches up. A reset doesn't help, and only a new desk does.
- **A desk suits several sources, and not thousands.** `next_due`, `advance_to` and each report take time in proportion to the number of sources.
- **Your own mistakes panic.** Those are naming a source that the desk doesn't have, asking for the ladder of an unknown route, and setting a silence limit below 1. A batch's sources are all checked before any message is applied. A total that overflowed 64 bits would panic too, and not wrap.

## Speed and memory
bench/busy_desk.stet plays 20 million messages from 6 sources over 600 routes, with 118,000 live quotes. These times are all from one core of a shared Intel Xeon with AVX-512, and include taking the changes. Each is the best of a few runs, and a run can take half as long again.

| Feed | A message, singly | In batches of 10 to 200 |
|-|-:|-:|
| Prices in cents, and ids that count up | 65 ns | 50 ns |
| Random 64-bit ids | 85 ns | 65 ns |
| Prices in steps of 1,000 | 145 ns | 110 ns |
| A lapse time on every quote, with an advance after each message (bench/lapsing.stet) | 1,100 ns | |

So it pays to give prices in the coarsest unit that they're quoted in. A million quotes at different prices on one route are slower, at about 2,000 ns a message, and reconnecting a source that has them all takes 0.7 s.

The busy desk holds 2.9 MB, or about 12 MB with lapse times. Memory follows the quotes that are live or kept for a reconnect, and you needn't call anything to get it back. A source may keep some 30 KB to spare, and each route takes a few hundred bytes, whether or not it's quoted. Stet's runtime keeps some freed memory to use again. So when eight sources in turn each send a million quotes and lose all but one (bench/bursts.stet), the desk ends with at most 0.3 MB, but the program with 33 to 92 MB.

## What's proved
These hold for a desk of any size, after any series of calls.

- **Ladders.** A ladder has the best prices of all live quotes, best first, each with the exact total of its tonnage. A quoted price is only left out if the ladder is full of better ones.
- **Messages.** `receive` and `receive_timed` apply a message exactly when its quotes are in range, and it's either the next one from a source in good standing or a resend that isn't stale. It then stores its quote, withdraws its id or replaces all its source's quotes, with just their own lapse times, and changes no other quote. `receive_all` does the same as `receive` on each message in turn.
- **Repeats and snapshots.** A message is stale exactly as described above, and then changes nothing. Once a message has come, it stays stale until its source is reset. The first resend with its source's latest number, if it's in range, leaves that source in good standing with just those quotes, apart from any that count as withdrawals.
- **Gaps.** A message that's neither stale nor applied leaves its source excluded, and so does a disconnect or a reset. An excluded source has no live quotes, and only a resend or a reconnect ends that.
- **Changes.** `take_changes` and `take_changes_into` list exactly the rows that differ from what was last reported, each once. So a screen that starts empty and applies them all matches the ladders.
- **Lapses and silence.** No live quote has reached its lapse time, and a source that has been silent for its limit has no live quote, however often it's disconnected and reconnected. An advance removes no other quote, and excludes no other source.
- **Reports.** `advance_to` returns exactly the lapses and silences that fall due, each once and in the order above, and `next_due` is the earliest time at which there is one. With no other calls between, advancing in steps gives the same reports, quotes, ladders and exclusions as one jump.
- **Reconnects.** `reconnect_source` says yes exactly when the conditions above hold, and changes no other source. A yes brings back just the quotes and lapse times that the source had, less those that have lapsed, which aren't kept meanwhile. If all you did since the disconnect was `receive` that source's messages, or nothing, a yes leaves every ladder, quote and lapse time as if it had never been disconnected.

All of that holds whenever the desk gives memory back. The proofs go by the messages that you pass on, so they say nothing of a restart, of when a snapshot was sent, or of a loss that no later number has revealed yet. They're about calls that return, so they don't rule out a panic. They take the number of rows and the range of a quote from the package's own constants, and they assume the claims of Stet's Map and SortedMap. `stet prove` checks them.

## What's only tested
- Valid input never panics or hangs, and the mistakes above do panic.
- A ladder has eight rows, and a quote's range is the one above.
- `:excluded` names the right reason and quote when a quote is out of range.
- Changes come grouped by ladder, with the best row first.
- `receive_all_timed` does the same as `receive_timed` on each message.
- The steps for reconnecting keep a withdrawn quote off the screen.
- Memory is given back, and not too often.

`stet test --scripts` runs the tests. They compare random sessions with a plain sort of all live quotes, play feeds of a million messages or more, and run this page's examples in a new program. The times and resident sizes above are measured by hand.
