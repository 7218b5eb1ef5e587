# Reviews

## 2027-01-07, at 3227f12
I found one minor bug, in memory use. I saw no wrong ladder, change, outcome or report, and no panic on valid input.

### What I tried
All of it went through a separate program that imports the package.
- 7,100 random sessions, with 54 million messages, against a newly written plain model. They mixed plain, timed and batched messages with gaps, repeats, resends, resets, disconnects, reconnects, lapses and silences. They had up to 4,000 ids a source, tied and drifting prices, desks of 16,385 routes, and prices, tonnages, ids, message numbers and times at their limits. A thousand ran on a build without AVX-512.
- Times for sending, reconnecting, resending and draining a million quotes, with rising, falling, tied and scattered prices and lapse times, eight strides of id, and up to 100,000 routes. No step took over 1.6 s. Four million on one route took up to 10.5 s.
- Memory over 20 million extensions, and over 200 million messages with 20,000 quotes live. Both stayed under 3 MB.
- Desks with no routes or sources, quotes far out of range, unknown sources and routes, silence limits below 1, the demo and the README's examples. All did as README.md says.

### Bug: memory isn't given back when quotes lapse or are withdrawn
- **Input.** Make `Desk(300, 8)`. For each source in turn, send quotes with ids 0 to 1,000,000. Id i is a bid for 5 t on route i % 300, at 2400 + i % 100, until the desk's time plus i, except that id 0 is until the largest time. Then advance by 1, a million times, so that only id 0 is left, and go on to the next source. Nothing disconnects.
- **The right answer.** The desk ends with 8 live quotes, and so should hold little. It never has more than 1,000,008 at once, and that many take 63 MB. NOTES.md says "Memory follows the number of quotes that are live or kept for a reconnect", as the ticket on lapses required.
- **What it did.** Resident memory never fell, and rose by about 46 MB for each source, to **403 MB with 8 live quotes**. An empty resend from each source then brought it down to 26 MB. With plain quotes and withdrawals in place of lapses, it ended at 127 MB, where the first million took 14 MB.

It takes a burst of quotes that later go. A steady market doesn't grow.

### For the owner to decide
I saw each of these. They follow from a ticket or are documented, so I don't count them as bugs. A is a bid with id 1, for 70,000 t at 2400.
1. **A reconnect can show a quote that was withdrawn while the line was down.** Send #1, A, and disconnect. The source's #2, withdrawing A, is lost. Reconnecting says yes, however long it has been, and A is shown until #3 reveals the gap, or the source reaches a silence limit if it has one. Should the caller be able to pass the source's latest number when it reconnects?
2. **A line that keeps dropping hides a dead source.** With a limit of 30, and a disconnect and a reconnect every 29, A was still shown 29,000 after the source's last message. Should a reconnect restart the silence?
3. **A snapshot that arrives after a disconnect ends the exclusion.** Send #1, A, disconnect, and pass on a resend #1 of A that was already on its way. The source is in good standing and A is shown, though its line is still down. Should README.md tell callers to drop such a snapshot?
4. **A quiet source can't come back with the same snapshot.** Resend #3 is applied, and the source falls silent. Asked to resend, it sends #3 again, which is stale. It stays excluded until it uses a higher number. README.md gives this limit for a disconnect, but doesn't mention silence.
5. **One message passed on before reconnecting costs a whole resend.** Send #1, A, disconnect, and send #2, withdrawing an unknown id. Reconnecting says no, where the ticket would say yes. This is the open question in NOTES.md. The no is the safe answer.
6. **An old program that disconnects sources can use several times the memory.** Eight sources in turn each send 100,000 plain quotes and are disconnected. That took 4.7 MB before there were times (8a4b5da), and takes 16.8 MB now. NOTES.md allows such a program a tenth more, but the reconnect ticket needs the quotes kept, so one of those rules has to give.
7. **Lapses are slow with thousands of sources.** Letting 200,000 quotes lapse took 0.2 s with 10 sources, 3 s with 1,000 and 93 s with 10,000. SPEC.md has only "several", and README.md gives the cost.

## 2027-01-07, at cfab3c5
This is a second review of the same code, in places where the first didn't look. I found one answer that README.md rules out, for a source that restarts. I saw no other wrong answer, and no panic or hang. The code hasn't changed, so the memory bug above is still open.

### What I tried
All of it went through separate programs that import the package.
- **Feeds with a known answer.** In 10,000 sessions, made-up brokers kept their own true books, and their lines lost, repeated, delayed and reordered messages. The caller followed README.md's steps for snapshots and reconnects, with late snapshots, lapses and silence limits, through all four ways to receive. The ladders and a screen always matched the books of the brokers in good standing, as of the last message applied. Every source caught up once its line was sound. There were about 400,000 reconnects.
- **Copies of a desk.** Those sessions also copied the desk midway, and reconnected, advanced and reset one of the two. The other was unharmed. A desk also works as a constant, frozen and in a shared type.
- **Other builds.** 200 of the sessions gave the same answers in plain, release, `--dev`, `--debug`, `--min`, `--no-avx512` and JavaScript builds. The package passes `stet release`. I didn't run it on ARM, macOS, Windows or Wasm.
- **Input aimed at the design.** A million timed quotes, with ids chosen to crowd a few of the table's groups, took at most 1.6 s to send, resend, reconnect and lapse. Two million messages that swung the last row to and fro, above 200,000 prices too heavy for the reserve's cells, took 0.2 s.
- **Long runs.** Ids that counted to 600 million, past what a narrow slot holds, left just the quote that had stayed from the start. Memory stayed under 2 MB there, and over 200,000 resends, refused resends, gaps, disconnects, reconnects and resets with the changes never taken.
- **Old programs.** Against 8a4b5da, from before there were times, all five busy feeds give the same changes, and the best of nine runs is within a tenth. Disconnects, resets, resends, copies and 50,000 small desks are within a tenth too. Two tight loops of ignored messages took 1 to 2 ns more a message, or about a third, but a second program that sent such messages didn't show that.

### Bug: a restarted source's messages don't stay stale
- **Input.** Make `Desk(1, 2)`. All quotes are bids on route 0, from source 0. A is id 1, 70,000 t at 2400. B is id 2, 50,000 t at 2410. C is id 3, 30,000 t at 2390. Send #1, A, and heartbeat #2. The source then restarts without A, and the caller hasn't yet reset it. It sends resend #1 of B, heartbeat #2, and #3, C.
- **The right answer.** README.md says "Until you call `reset_source`, a restarted source's messages are `:stale`". By that, all three are stale, and a caller could count on a run of stale messages that doesn't end to notice a restart.
- **What it did.** The first two were stale, but #3 was **applied**. The source was in good standing, and the ladder had A and C where the source has B and C. From then on its messages follow in order, so no outcome shows that A is dead or that B is missing.

The desk does follow the rules for numbers in NOTES.md, and the owner has settled that messages carry no session number. So it may be README.md's promise that's wrong.

### For the owner to decide
I saw each of these, and don't count them as bugs.
1. **A reconnect says yes to a source that restarted while its line was down.** Put a disconnect and a reconnect before the restart's first message above. The answer is yes, and the ladder ends with A and C in the same way. A restart will usually look like a dropped line, and before there were reconnects, a dropped line always cost a resend. Should README.md tell callers to rule out a restart before they reconnect?
2. **One wrong time can't be undone.** With times in seconds, advance to 1,800,000,000, and then once, by mistake, to the same time in milliseconds. After a reset and a resend, a quote that's firm for another hour is `:applied` but never shown. A source with a limit of 30 is still shown after a day's silence. Only a new desk ends that, whereas a corrupt message number has `reset_source`. Should README.md warn of it?
3. **A strict importer has to prove part of the package again.** A small program with `must only panic explicitly` and two claims of its own had 68 claims to prove, which took nearly two minutes on a busy machine. It passed, and was much the same at 8a4b5da. test/importer.sh only tries programs without such a line. Is that wait acceptable?
