// Keeps the best bids and offers for each shipping route, from the quotes of several sources.
//
// Give each message to `Desk.receive`. Then `Desk.take_changes` returns the rows to redraw, and
// `Desk.ladder` returns all of a route's best prices. If quotes have lapse times, use
// `Desk.receive_timed`, and move the desk's time on with `Desk.advance_to`.

pub module

import ./core/desk
import ./core/ladder as rows

// The ladders of all routes. Its methods and their claims are in core/desk.stet and its parts.
pub type Desk = desk.Desk

// The number of rows in a ladder.
pub const depth = rows.depth

// Prices run from `-max_price` to `max_price`, so that eight of them fit in a vector.
pub const max_price = 2_147_483_646

// The most tonnage in one quote. A row's total can be far higher.
pub const max_tonnes = 4_294_967_295

// The highest bid is the best one, and so is the lowest offer.
pub type Side = bid | offer

pub data Quote {
  id: u64,     // Each source has its own ids, which cover all its routes.
  route: Int,  // Routes are numbered from 0.
  side: Side,
  price: Int,   // In a whole unit of your choice, such as cents a tonne.
  tonnes: Int,  // A quote for 0 tonnes is a withdrawal.
}

pub type Event =
  | quote(Quote)         // A new quote, or one that replaces the source's quote with that id.
  | withdrawal(u64)      // Removes the source's quote with this id, if there is one.
  | resend(List<Quote>)  // Every quote that the source has. It replaces all the earlier ones.
  | heartbeat            // Uses up a message number, and changes no quote.

// Sources are numbered from 0, and each of them numbers its messages from 1.
pub data Message { source: Int, number: u64, event: Event }

// A quote that lapses when the desk's time reaches `until`. With none, it never does.
//
// This and the next two are types of their own, since a new field in Quote or case in Event would
// break callers' patterns, and make all their messages larger.
pub data TimedQuote { quote: Quote, until: Int? = none }

// Each case means what it does in an Event.
pub type TimedEvent = quote(TimedQuote) | withdrawal(u64) | resend(List<TimedQuote>) | heartbeat

// A source's timed and plain messages share one run of numbers.
pub data TimedMessage { source: Int, number: u64, event: TimedEvent }

// What became of a message.
pub type Outcome =
  | applied
  | stale             // It was a repeat or came late, and was ignored.
  | excluded(Reason)  // The source's quotes are off the ladders. Ask it to resend everything.
  | awaiting_resend   // The source was excluded already, and the message was ignored.

// Why a source was excluded. A message that can't be applied counts as a lost one, since it might
// have replaced a quote that's on a ladder.
pub type Reason = gap | unknown_route(Quote) | bad_price(Quote) | bad_tonnes(Quote)

// A price, and the total tonnage that's quoted at it.
pub data Row { price: Int, tonnes: Int }

// What one row of a ladder now shows. Position 0 has the best price, and none is an empty row.
pub data Change { route: Int, side: Side, position: Int, row: Row? }

// Something that fell due at `time`, as the desk's time advanced.
pub data Expiry { time: Int, source: Int, cause: Cause }

pub type Cause =
  | lapse(Quote)  // The quote reached its lapse time, and went as if withdrawn.
  | silence       // The source reached its silence limit, and was excluded. Ask it to resend.
