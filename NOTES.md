# Notes

## Open questions about the spec
None.

## Rules that must always hold
1. A ladder shows the best prices of all live quotes, best first, just as a plain sort would. So when a visible price goes, the next best takes its place from reserve.
2. The tonnage at a price is the exact total of the live quotes at that price.
3. Once a source has missed a message, none of its quotes is shown until it has resent everything.
4. Between resets, a message that has come before, or whose number is below the highest seen from its source, is stale and changes nothing.
5. A screen that applies the reported changes matches the ladders, and is never sent a row that it already has.
6. The first resend with its source's latest number, if its quotes are in range, leaves that source in good standing with exactly those quotes, apart from any that count as withdrawals.
7. No quote counts on a ladder at or after its lapse time, and none lapses before it.
8. A source that has been silent for its limit is excluded and shows no quote, however often it's disconnected and reconnected. None is excluded for silence sooner.
9. With no other calls between, advancing in one jump or in many steps gives the same reports in the same order, and the same ladders and exclusions.
10. Disconnecting a source in good standing and reconnecting it, with no call between, leaves every ladder, quote and lapse time as it was.
11. Reconnecting one source changes no other source's quotes or standing.
12. Memory follows the quotes that are live or kept for a reconnect, and not the most that there ever were. Giving it back changes no answer.

## Other rules
- Changes go by position, as on a screen. So a new best price changes every row that it pushes down.
- A changed quote may move to another side or route.
- A quote that's out of range excludes its source even if it's for 0 tonnes or arrives too late. The reason names the quote as it was sent, without its lapse time.
- A resend with one bad quote is refused whole.
- Withdrawing an unknown id does nothing, and doesn't exclude the source.
- A source in good standing may resend too, and a resend may skip numbers. The next message expected is the resend's number plus one.
- A source whose first message isn't number 1 or a resend is excluded.
- Bids and offers are never matched, so a route's best bid may be above its best offer.
- A source has no silence limit at first, and one that would run out past the largest time never does.
- Setting a limit restarts a source's silence even if the value is the same, or the source is disconnected.
- A source that's already excluded doesn't fall silent, and disconnecting it changes nothing.
- Advancing and asking what's due don't take time in proportion to the quotes that stay live, and extending a quote takes no more memory.
- A source whose quotes keep swelling and shrinking doesn't become slow.
- The types that a caller without times uses get no new field or case, since that would break its patterns. Times and reconnects cost such a caller at most a tenth more time and memory, not counting quotes that are kept for a reconnect.
