# ladders
Keeps the best eight bids and offers for each shipping route, with the total tonnage at each price, from the changing quotes of several sources. It tells you which visible rows changed. A source that skips a message number is left out until it resends everything. So is one that falls silent, and a quote can have a time at which it lapses.

Add it to your project with `stet add PATH/TO/THIS/FOLDER freight/ladders`, and then:

```stet
import freight/ladders { Desk, Message, Quote }

fn main() {
  var desk = Desk(routes: 300, sources: 2)
  quote = Quote { id: 1, route: 7, side: :bid, price: 2410, tonnes: 170_000 }
  for source in 0..2 {
    outcome = desk.receive(Message { source, number: 1, event: :quote(quote) })
    if outcome is :excluded(reason) { Console.print("ask source {source} to resend: {reason}") }
  }

  for change in desk.take_changes() {
    shown = if change.row is some(row) { "{row.tonnes} t at {row.price}" } else { "empty" }
    Console.print("route {change.route}, {change.side.name} row {change.position}: {shown}")
  }
}
```

That prints `route 7, bid row 0: 340000 t at 2410`. demo/main.stet is a longer session, with a lost message, a lapse and a silence. Build it with `stet build demo/main.stet -o tmp/demo`.

| Call | What it does |
|-|-|
| `Desk(routes, sources)` | Makes empty ladders. Routes and sources are numbered from 0. |
| `receive(message)` | Applies a `:quote` (new or changed), a `:withdrawal`, a `:resend` of all the source's quotes, or a `:heartbeat`. Returns `:applied`, `:stale`, `:excluded(reason)` or `:awaiting_resend`. |
| `receive_all(messages)` | The same for a batch, and faster in a large market. |
| `take_changes()` | Returns the rows that differ since the last call. `take_changes_into` reuses your list. |
| `ladder(route, side)` | Returns the visible rows, best first. |
| `is_excluded(source)` | Says whether the source is left out, until it resends or is reconnected. |
| `exclude_source(source)` | For a disconnect. Excludes the source, and goes on ignoring repeats of what it has sent. |
| `reconnect_source(source)` | Undoes a disconnect without a resend, and says whether it could. See Reconnecting, below. |
| `reset_source(source)` | Only for a source that starts its numbers again. Excludes it, and forgets its message numbers. |

Each source numbers its messages from 1. Prices are whole numbers within ±2,147,483,646, and a quote has up to 4,294,967,295 tonnes. A quote outside those limits, or for a route that the desk doesn't have, excludes its source as a gap would. So if you only follow some routes, pass the other quotes on as withdrawals of their ids, and leave them out of resends.

**The desk can't tell that a source has restarted,** since it goes by message numbers alone. The source's old quotes stay on the ladders, and its new messages are `:stale` only until their numbers catch up with the old ones. Then they're applied, so the ladders mix dead quotes with new ones, and no outcome shows it. So learn of a restart from the feed itself, as from a new login or session id, and call `reset_source`. Don't reconnect such a source, even if the restart looked like a dropped line. After the reset, pass on nothing that it sent before the restart, since those messages would count as new.

One message with too high a number also makes the later ones stale, resends included, and `reset_source` is the way out.

## Recovering from a snapshot
A snapshot bears the number of the last message that it includes. A resend counts if its number is above the highest seen from its source, or if it's the first resend with that highest number. So to recover while the feed runs on:

1. Hold back that source's messages.
2. Fetch the snapshot.
3. Pass it on as a `:resend`, with its own number.
4. Pass on what you held, in order. Messages that the snapshot includes are `:stale`, and the rest follow on from it.

If the snapshot is older than a message that you've already passed on, it's `:stale`, so keep holding and fetch a newer one.

**The desk can't tell when a snapshot was sent.** One that you pass on after a disconnect counts like any other, so it puts the source back in good standing and shows its quotes while the line is still down. So when a source disconnects, drop any snapshot that was already on its way. Once the line is back, reconnect the source or fetch a new one.

A second resend with the same number is stale, whether the first was applied or refused. So a source that disconnects after a resend, with nothing sent since, needs a higher number to resend again. So does one whose resend had a bad quote. A snapshot taken after its next message, even a heartbeat, will do.

## Lapses and silence
The desk has a time, which is an Int in a unit of your choice. It starts at 0, and only you move it.

```stet
import freight/ladders { Desk, Quote, TimedMessage, TimedQuote }

fn main() {
  var desk = Desk(routes: 300, sources: 2)
  desk.set_silence_limit(0, 60)
  quote = Quote { id: 1, route: 7, side: :bid, price: 2410, tonnes: 170_000 }
  timed = TimedQuote { quote, until: 45 }
  outcome = desk.receive_timed(TimedMessage { source: 0, number: 1, event: :quote(timed) })
  if outcome is :excluded(reason) { Console.print("ask source 0 to resend: {reason}") }

  // A real caller would set a timer for that time, and take the changes after advancing.
  while desk.next_due() is some(time) {
    for expiry in desk.advance_to(time) {
      match expiry.cause {
        :lapse(lapsed) => Console.print("at {expiry.time}, quote {lapsed.id} lapsed")
        :silence => Console.print("at {expiry.time}, ask source {expiry.source} to resend")
      }
    }
  }
}
```

That prints `at 45, quote 1 lapsed`, and then `at 60, ask source 0 to resend`.

| Call | What it does |
|-|-|
| `receive_timed(message)` | Does as `receive` does, but each quote, alone or in a resend, is a `TimedQuote` that may have an `until`. |
| `receive_all_timed(messages)` | The same for a batch. |
| `set_silence_limit(source, limit)` | Sets or changes how long the source may be silent, which is at least 1. `none` removes the limit. |
| `now()` | Returns the desk's time. |
| `advance_to(time)` | Moves the time on, and returns an `Expiry` for each quote that lapsed and each source that fell silent, with the time when it fell due. The same or an earlier time does nothing. |
| `next_due()` | Returns the earliest time to which advancing would report something, or none. Any message can change it. |

Messages and limits are dated by the desk's time, and not by your clock. So advance to the present before you set a limit or pass on a message.

A quote goes as if withdrawn when the time reaches its `until`. One that arrives at or after that is treated like a quote for 0 tonnes, and isn't reported. You can mix timed and plain messages, even from one source. A quote that replaces another has only its own lapse time, so one that comes through `receive` never lapses.

A source's silence counts from its latest message that wasn't stale, or from when its limit was last set, if that's later. When it reaches the limit, a source in good standing is excluded until it resends, and its quotes that would have lapsed later aren't reported. A limit outlasts exclusions and resets.

Reports come in order of time. At the same time, lapses come first, by source and then id, and then silences, by source. The rows that change come from `take_changes`, as usual.

## Reconnecting
If a line drops, and the source then carries on from where it stopped, you can undo the disconnect. `reconnect_source` can't tell whether the source restarted instead, so rule that out first.

**A yes doesn't mean that nothing was lost while the line was down.** The desk only learns of a lost message when a later number arrives. Until then, a reconnected source's old quotes are on the ladders, even one that it has since withdrawn. These steps never put such a quote on the screen:

1. When the line drops, call `exclude_source`, and take the changes. Drop any snapshot that was already on its way.
2. When it comes back, don't reconnect yet. Wait for the source's first message on the new line.
3. Call `reconnect_source`, and pass that message on straight away. Don't take the changes or read a ladder in between. If anything was lost, the message excludes the source for a gap.
4. A `:stale` message shows nothing about what was lost. So after one, call `exclude_source` again, and go back to waiting.
5. Only now take the changes.

If your feed replays what you missed, wait for all of that in step 2, and pass it all on in step 3. Step 4 is then only for when all of it was stale.

```stet
import freight/ladders { Desk, Message, Quote }

fn main() {
  var desk = Desk(routes: 300, sources: 2)
  quote = Quote { id: 1, route: 7, side: :bid, price: 2410, tonnes: 170_000 }
  outcome = desk.receive(Message { source: 0, number: 1, event: :quote(quote) })
  if outcome is :excluded(reason) { Console.print("ask source 0 to resend: {reason}") }
  redraw(edit desk)

  // The line drops. Message 2, which withdraws that quote, is lost.
  desk.exclude_source(0)
  redraw(edit desk)

  // The line is back, and its first message has arrived. Only now reconnect.
  first = Message { source: 0, number: 3, event: :heartbeat }
  _ = desk.reconnect_source(0)  // After a no, the outcome says what to do too.
  match desk.receive(first) {
    :applied => Console.print("source 0 is back")
    :stale => desk.exclude_source(0)  // Try again with its next message.
    :excluded(_) | :awaiting_resend => Console.print("ask source 0 to resend")
  }

  redraw(edit desk)
}

fn redraw(edit desk: Desk) {
  for change in desk.take_changes() {
    shown = if change.row is some(row) { "{row.tonnes} t at {row.price}" } else { "empty" }
    Console.print("row {change.position}: {shown}")
  }
}
```

That prints `row 0: 170000 t at 2410`, `row 0: empty` and `ask source 0 to resend`, and the withdrawn quote never returns. Had nothing been lost, the first message would have been number 2, and the quote would be back.

After a yes, the source is in good standing at once, with the quotes that it had at the disconnect. Each keeps its id and its lapse time, and one whose lapse time the desk has reached stays gone and isn't reported. Reconnecting uses no message number.

The source's silence runs on through a disconnect and a reconnect, so if you use times, advance to the present first. A disconnected source is never reported as silent, but reconnecting says no while its silence is at or past its limit. A heartbeat in order, or setting or removing the limit, can still lead to a yes. Without a limit, there's no deadline.

**Reconnect before you pass that first message on.** Until then the source's messages are ignored, as `:awaiting_resend`, and a source that has missed one has to resend. It has missed one if a quote or a withdrawal was ignored, a number was skipped or a resend was refused. Stale messages, and heartbeats that come in order, do no harm.

`reconnect_source` also returns false for a source that's in good standing, was already excluded for another reason when you disconnected it, was reported as silent, or has since been reset. A no changes nothing. Disconnecting a source twice is the same as doing it once.

## How it works
Each side of each route has one eight-row ladder, with the totals of all sources. A message edits it with vector shuffles that open or close a place. The deeper prices wait in a reserve, which has a cell for each of the hundred or so prices just behind the ladder, and keeps any others sorted. When a source resends, its own ladders are built, and a bitonic network merges each with that of the other sources.

Each source's quotes are in a hash table. An ordinary quote takes about 15 bytes there, and a source with scattered ids or very large numbers takes about 26.

A source's lapse times are kept beside its quotes, in a map by id and a sorted map by time. Each has one entry for a quote, however often it's extended. To find what's due next, the desk looks at each source's first lapse and its silence limit. So `next_due`, `advance_to` and each report take time in proportion to the number of sources.

A disconnect takes a source's quotes off the ladders, but keeps its table and its lapse times in memory for as long as there's a disconnect to undo. An advance drops those that lapse meanwhile, and a reconnect merges the rest back in as a resend would. With a million quotes at different prices on one route, that takes 0.8 s. The code for all that is in core/.

## Memory
Memory follows the quotes that are live or kept for a reconnect, and you needn't call anything to get it back. A source's table, its lapse times and a reserve's sorted prices each shrink once three quarters of their entries have gone. Small ones are left alone, so a source may keep some 30 KB to spare. Each route takes a few hundred bytes, whether or not it's quoted.

Stet's runtime keeps some freed memory to use again, so a program's resident size falls by less than what the desk holds. In bench/bursts.stet, eight sources in turn each send a million quotes and lose all but one.

| How the quotes go | The desk then holds | The program's resident memory |
|-|-:|-:|
| They lapse | 0.3 MB | 58 to 87 MB |
| They lapse during a disconnect | 0.3 MB | 91 to 94 MB |
| They're withdrawn | 0.2 MB | 33 MB |
| They're withdrawn, each from a price of its own | 0.1 MB | 54 MB |

The ranges are for callers that take the changes more or less often. A source whose quotes keep swelling and shrinking pays up to about 15 ns more a message for the rebuilding (bench/swelling.stet).

## Speed
These times are from one core of a shared 2.1 GHz Xeon with AVX-512, and include taking the changes. They vary by about a fifth from run to run. With only AVX2, add about 5%.

bench/busy_desk.stet plays 20 million messages from 6 sources over 600 routes, with 118,000 live quotes and about 100 resends. That takes 1.3 s, and the desk holds 2.9 MB.

| Feed | A message, singly | In batches of 10 to 200 |
|-|-:|-:|
| The usual one, with prices in cents and ids that count up | 70 ns | 60 ns |
| The same, with `take_changes` in place of `take_changes_into` | 78 ns | 65 ns |
| Random 64-bit ids | 85 ns | 70 ns |
| Prices that keep rising | 70 ns | 60 ns |
| Prices in steps of 1,000 | 135 ns | 130 ns |

So it pays to give prices in the coarsest unit that they're quoted in.

In bench/main.stet, each message goes to a random route.

| Routes | Sources | Live quotes, at most | A message, singly | In batches of 100 | One source's resend |
|-:|-:|-:|-:|-:|-:|
| 500 | 6 | 24,000 | 70 ns | 75 ns | 0.3 ms |
| 500 | 6 | 150,000 | 50 ns | 50 ns | 1 ms |
| 900 | 12 | 1,080,000 | 100 ns | 85 ns | 4 ms |
| 1 | 2 | 1,000,000 | 1,400 ns | 1,400 ns | 400 ms |

### With lapse times
These are from one core of a shared AMD EPYC, which is faster than that Xeon. bench/lapsing.stet plays the busy desk's usual feed with a random lapse time on every quote and a silence limit on every source, and 1.2 million quotes lapse. After each message it advances, asks what's due and takes the changes.

| The busy desk | 20 million messages | A message, singly | The desk holds |
|-|-:|-:|-:|
| With no lapse times | 0.7 s | 38 ns | 2.9 MB |
| With a lapse time on every quote | 10 s | 520 ns | About 12 MB |

The second took from 9 to 16 s, as the machine's load varied. Most of the extra time goes to the two maps of lapse times. Sending a million quotes and letting them lapse one at a time takes 0.5 s.

## What's proved
These hold for a desk of any size, after any series of calls. A source is in good standing when it isn't excluded, and a message is new when it isn't stale.

- **Ladders.** `ladder` returns the best prices of all live quotes, best first, each with the exact total of its tonnage. A quoted price is only left out if the ladder is full of better ones. So when a visible price goes, the next best takes its place.
- **Live quotes.** A new desk has none. A message that's applied stores its quote, withdraws its id or replaces all its source's quotes, and changes no other quote. A quote for 0 tonnes is a withdrawal, and if a resend has an id twice, the later quote counts.
- **Valid messages are applied.** `receive` applies a message exactly when its quotes are within the limits above, and it's either the next one from a source in good standing or a resend that isn't stale.
- **Repeats.** A message is stale exactly when its number is no higher than the highest recorded for its source, and it isn't the first resend with that highest number. A stale message changes nothing, and any other has its number recorded. Between calls of `reset_source`, a message that has come before stays stale, and so does any other resend with the same number as an earlier resend.
- **Snapshots.** The first resend with its source's latest number is applied, if its quotes are within the limits. The source is then in good standing with exactly those quotes, apart from any that count as withdrawals.
- **Gaps.** A new message that isn't applied, such as a quote that skips a number, leaves its source excluded. So do `exclude_source` and `reset_source`. An excluded source has no quotes on any ladder or in reserve, and only a resend or a reconnect ends that. A message that's ignored while it waits changes no ladder.
- **Changes.** `take_changes` lists exactly the rows that differ from what was last reported, each once and with what it shows now. So a screen that starts empty and applies them all matches the ladders. `take_changes_into` does the same, and keeps what the list already had. Neither changes a ladder or a quote.
- **Batches.** `receive_all` returns the same outcomes as `receive` on each message in turn, and leaves the desk the same.
- **Timed messages.** `receive_timed` follows the same rules for which messages are applied, which are stale and who is excluded. Each quote that it stores has just its own lapse time, and one that arrives at or after that time is a withdrawal. A quote that `receive` stores has no lapse time.
- **Lapses.** No live quote has reached its lapse time, so none counts on a ladder then. An advance only removes a quote if its lapse time has come or its source has fallen silent. It uses no message number.
- **Silence.** A source in good standing has been silent for less than its limit, and an advance excludes just those that reach it. Only `set_silence_limit` changes a limit, only that or a new message restarts a silence, and only `advance_to` changes the time. So a source that has been silent for its limit has no live quote, however often it's disconnected and reconnected.
- **Reports.** `advance_to` returns exactly the lapses and silences that fall due, each once and in the order above. `next_due` is the earliest time at which there is one.
- **Jumps and steps.** With no other calls between, advancing in any number of steps gives the same reports in the same order as one jump, and the same quotes, ladders and exclusions.
- **When a reconnect works.** `reconnect_source` says yes exactly when you disconnected a source in good standing, nothing since has ended the chance, and its silence is short of any limit that it has. A reset or an earlier yes ends the chance, and so does any new message other than the next heartbeat. A no changes nothing, and neither answer changes another source.
- **What comes back.** After a yes, the source is in good standing with just the quotes and lapse times that it had, less those that have lapsed. The reconnect uses no message number.
- **Undoing a disconnect.** Disconnecting a source in good standing and reconnecting it straight away leaves every ladder, quote and lapse time as it was. If all you do in between is `receive` that source's messages, a yes leaves them as if it had never been disconnected.
- **Giving memory back.** All of the above holds whenever the desk shrinks a table, so that changes no ladder, quote, outcome or report. No quote is kept for a reconnect once its lapse time has come.

All of these go by the messages that you pass on. They say nothing of a restart, of when a snapshot was sent, or of a lost message that no later number has revealed yet.

The claims are in core/desk.stet, core/timed.stet, core/expiry.stet, core/standing.stet, core/proofs/steps.stet and core/proofs/blips.stet, and core/terms/ defines the words that they use. They rest on claims about each part, which are proved too: the shuffles, the merge network, the reserve and the hash table.

The proofs are about calls that return, so they don't rule out a panic. They take the number of rows and the limits on a quote from the package's own constants, and they assume the claims of Stet's Map and SortedMap.

## What's only tested
- That valid input never panics or hangs.
- That a ladder has eight rows, and that the limits on a quote are the numbers above.
- Which reason and which quote `:excluded` names, when a quote is out of range.
- That changes come grouped by ladder, with the best row first.
- That memory is given back, and that this doesn't happen too often.
- That the steps under Reconnecting keep a withdrawn quote off the screen.
- That `receive_all_timed` does the same as `receive_timed` on each message.

Random sessions are compared with a plain sort of all live quotes (tests/model.tests), on tiny desks and on one of 16,385 routes. Some have lapses, silences and reconnects too. test/lapsing.stet lets a million quotes lapse within ten seconds, and test/reconnecting.stet reconnects a source that has a million. test/full_size.stet plays two million messages over 500 routes, and over one very deep route. test/busy_desk.stet checks that a million messages of each feed above give the changes that they did before the package was tuned. test/importer.sh runs the examples above in a new program, and checks that it doesn't have to prove the package again. tests/memory.tests compares what a desk holds after a random burst with what the surviving quotes take alone, and test/bursts.stet checks that it holds under a megabyte after each of the four bursts above. Otherwise, speed and memory are only measured by hand.

## What's checked at run time
Totals are 64-bit, and one that overflowed would panic and not wrap. Passing a source that the desk doesn't have panics, and so does asking for the ladder of an unknown route, or setting a silence limit below 1. `receive_all` and `receive_all_timed` check all their messages' sources before they apply any.
