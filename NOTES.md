# Notes

## Open questions about the spec
- **How is a restart recognized?** By the caller, who calls `reset_source` and drops what the source sent before it. Otherwise old quotes can stay on the ladders or come back, against rule 5, and the new resend is ignored as stale. A session number in each message would let the desk do that itself, if the sources send one.
- **Is a very high message number believed?** Yes. So one corrupt number makes all that source's later messages stale until `reset_source`, and if it was on a resend, those quotes stay on the ladders. The alternative is a limit on how far a number may jump.
- **How many prices are "the best few"?** Eight, which fill one vector. A caller who wants fewer can ignore the lower rows.
- **How does a source resend everything?** As one numbered message in its usual stream, which holds all its live quotes. A snapshot that is fetched separately only counts if its number is higher than any seen so far, since messages aren't kept for replay. So one that has the number of the source's latest message is stale, and the source stays excluded. The alternative is to accept that number from an excluded source.
- **Does a late message close a gap?** No. The spec says "until it resends everything", so a caller whose network reorders messages has to put them in order first.
- **Is a row a position or a price?** A position, as on a screen. So a new best price changes every row that it pushes down.

## Rules that must always hold
1. A ladder shows the best prices of all live quotes, best first, just as a plain sort would.
2. The tonnage at a price is the exact total of the live quotes at that price.
3. When a visible price goes, the next best takes its place. No quote is lost by waiting in reserve.
4. Once a source has missed a message, none of its quotes is shown until it has resent everything.
5. A repeated or late message never changes a ladder.
6. A screen that applies the reported changes matches the ladders, and is never sent a row that it already has.

## Other rules
- New and changed quotes are the same event. A change may move a quote to another side or route.
- A quote for 0 tonnes withdraws the quote with its id. Its route and price still have to be in range.
- Withdrawing an unknown id does nothing, and doesn't exclude the source.
- If a resend has an id twice, the later quote counts.
- A source that's in good standing may resend too, and a resend may skip numbers.
- A source whose first message isn't number 1 or a resend is excluded.
- A resend with one bad quote is refused whole, and its source is excluded.
- Bids and offers are never matched, so a route's best bid may be above its best offer.
- Changes come grouped by ladder, with the best row first.
