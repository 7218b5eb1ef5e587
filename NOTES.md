# Notes

## Open questions about the spec
None.

## Rules that must always hold
1. A ladder shows the best prices of all live quotes, best first, just as a plain sort would.
2. The tonnage at a price is the exact total of the live quotes at that price.
3. When a visible price goes, the next best takes its place. No quote is lost by waiting in reserve.
4. Once a source has missed a message, none of its quotes is shown until it has resent everything.
5. Between resets, a message that has come before, or whose number is below the highest seen from its source, is stale and changes nothing.
6. A screen that applies the reported changes matches the ladders, and is never sent a row that it already has.
7. The first resend with its source's latest number, if its quotes are in range, leaves that source in good standing with exactly those quotes, apart from any that count as withdrawals.
8. No quote counts on a ladder at or after its lapse time, and none lapses before it.
9. A source in good standing has been silent for less than its limit, and none is excluded for silence sooner.
10. With no other calls between, advancing in one jump or in many steps gives the same reports in the same order, and the same ladders and exclusions.
11. Disconnecting a source in good standing and reconnecting it, with no call between, leaves every ladder, quote and lapse time as it was.
12. Reconnecting one source changes no other source's quotes or standing.
13. No quote is shown once its source has been silent for its limit, however often it's disconnected and reconnected.
14. Memory follows the quotes that are live or kept for a reconnect, and not the most that there ever were.
15. Giving memory back changes no answer.

## Other rules
- A ladder has eight rows.
- Changes go by position, as on a screen. So a new best price changes every row that it pushes down.
- New and changed quotes are the same event. A change may move a quote to another side or route.
- A quote for 0 tonnes withdraws the quote with its id. So does one that arrives at or after its lapse time, in a resend too.
- A quote that's out of range excludes its source, even one for 0 tonnes or one that arrives too late. The reason names the quote as it was sent, without its lapse time.
- Withdrawing an unknown id does nothing, and doesn't exclude the source.
- A resend is one numbered message with all its source's live quotes. It's new if its number is above the highest seen from that source, or if it's the first resend with that highest number. The next message expected is its number plus one.
- A second resend with the same number is stale, whatever it holds, and whether the first was applied or refused. A disconnect doesn't alter that. Only a reset forgets it, along with the numbers.
- A quote, withdrawal or heartbeat is stale unless its number is above the highest seen.
- If a resend has an id twice, the later quote counts.
- A source that's in good standing may resend too, and a resend may skip numbers.
- A source whose first message isn't number 1 or a resend is excluded.
- A resend with one bad quote is refused whole, and its source is excluded.
- A late message doesn't close a gap, so a caller whose network reorders messages has to put them in order first.
- Messages carry no session number. The caller learns of a restart from the feed itself, resets the source rather than reconnect it, and drops what it sent earlier.
- There's no limit on how far a number may jump. A reset is the way out of a corrupt one.
- Bids and offers are never matched, so a route's best bid may be above its best offer.
- Changes come grouped by ladder, with the best row first.
- The desk's time starts at 0, and only the caller moves it. Advancing to the same or an earlier time does nothing.
- A lapse is like a withdrawal, whether the quote is visible or in reserve. It uses no message number and excludes nobody.
- A quote that replaces another has only its own lapse time: earlier, later or none.
- A source has no silence limit at first. A limit outlasts exclusions and resets, and one below 1 panics.
- Silence counts from the source's latest message that wasn't stale or the latest setting of its limit, whichever came last. Both count while it's disconnected, and so does a setting to the same value. A reconnect doesn't.
- A source that reaches its limit in good standing is excluded until it resends, and can't be reconnected. One that's already excluded doesn't fall silent, and a limit that would run out past the largest time never does.
- An advance reports in order of when things fell due. At the same time, lapses come first, by source and then id, and then silences, by source.
- Only a quote that lapsed is reported. One that arrived too late isn't, nor is one whose source fell silent before its lapse time.
- The next thing is due at exactly the earliest time to which advancing would report something.
- Advancing and asking what's due don't take time in proportion to the quotes that stay live.
- Memory comes back however the quotes went, with no resend or other call, and extending a quote takes no more. A source whose quotes keep swelling and shrinking doesn't become slow.
- A source can be reconnected if it was in good standing when the caller disconnected it, and since then it hasn't been reset, had a resend applied or missed a message. Stale messages and heartbeats in order don't stop it. Its silence has to be short of its limit too, and without a limit there's no deadline. Otherwise reconnecting says no, and changes nothing. So after a no for silence, a heartbeat in order, or setting or removing the limit, can still lead to a yes.
- Disconnecting a source that's already excluded, for any reason, changes nothing.
- A reconnect uses no message number, and brings each quote back with its id and lapse time. One whose lapse time the desk has reached stays gone, and is never reported. From then it no longer counts as kept for a reconnect.
- Until it's reconnected, a disconnected source is like any other excluded one. A program that never reconnects builds unchanged, gets the same answers and is as fast as before.
- A program that was written before there were times builds unchanged and gets the same answers, in at most a tenth more time and memory, not counting quotes that are kept for a reconnect. So the types that it uses get no new field or case, which would break its patterns.
- Tests are enough for panics and hangs.
