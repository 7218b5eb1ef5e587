# Notes

## Open questions about the spec
- **How many prices are "the best few"?** Eight, which fill one vector. A caller who wants fewer can ignore the lower rows.
- **How does a source resend everything?** As one numbered message in its usual stream, which holds all its live quotes. A snapshot that is fetched separately only counts if its number is higher than any seen so far, since messages aren't kept for replay.
- **Does a late message close a gap?** No. The spec says "until it resends everything", so a caller whose network reorders messages has to put them in order first.
- **Is a row a position or a price?** A position, as on a screen. So a new best price changes every row that it pushes down.

## Rules that must always hold
1. A ladder shows the best prices of all live quotes, best first, just as a plain sort would.
2. The tonnage at a price is the exact total of the live quotes at that price.
3. When a visible price goes, the next best takes its place. No quote is lost by waiting in reserve.
4. Once a source has missed a message, none of its quotes is shown until it has resent everything.
5. A repeated or late message never changes a ladder.
6. A screen that applies the reported changes matches the ladders, and is never sent a row that it already has.
