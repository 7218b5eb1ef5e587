// Times the busy desk's usual feed with a lapse time on every quote, and checks its final ladders
// against a plain sort.
//
// Each source has a silence limit. After every message, the caller advances the time by 1, asks
// what's due and takes the changes.

import ladders { Change, Desk, Message, Quote, TimedEvent, TimedMessage, TimedQuote }
import random
import ./busy_desk { Feed, nanoseconds_each, piece_size, routes, sources }
import ./plain_sort { check_ladders }

// Gives each quote a random lapse time, and remembers the latest one for each source and id.
data Stamper {
  longest_life: Int,
  rng: random.Rng = random.new(3),
  untils: Map<(Int, u64), Int> = Map(),
}

fn Stamper.quote(edit self, source: Int, quote: Quote, now: Int) -> TimedQuote {
  until = now + 1 + @rng.below(@longest_life)
  @untils[(source, quote.id)] = until
  TimedQuote { quote, until }
}

fn Stamper.message(edit self, message: Message, now: Int) -> TimedMessage {
  source = message.source
  event: TimedEvent = match message.event {
    :quote(quote) => :quote(@quote(source, quote, now))
    :withdrawal(id) => {
      @untils.swap_remove((source, id))
      :withdrawal(id)
    }
    :resend(quotes) => :resend(quotes.map(quote => @quote(source, quote, now)))
    :heartbeat => :heartbeat
  }

  TimedMessage { source, number: message.number, event }
}

fn Stamper.piece(edit self, piece: [Message], start: Int) -> List<TimedMessage> {
  var stamped = List<TimedMessage>()
  for at, message in piece {
    is_repeat = at > 0 and message == piece[at - 1]
    stamped.push(if is_repeat { stamped[at - 1] } else { @message(message, start + at) })
  }

  stamped
}

pub fn play(message_count: Int) {
  var feed = Feed(:usual), stamper = Stamper { longest_life: message_count / 10 }
  var desk = Desk(routes, sources), piece = List<Message>(), changes = List<Change>()
  for source in 0..sources { desk.set_silence_limit(source, 10_000) }

  var lapse_count = 0, spent = 0s
  while desk.now() < message_count {
    feed.fill(edit piece, min(piece_size, message_count - desk.now()))
    messages = stamper.piece(piece, desk.now())

    start = Clock.monotonic()
    for message in messages {
      _ = desk.receive_timed(message)
      lapse_count += desk.advance_to(desk.now() + 1).size
      if desk.next_due() is some(due) and due <= desk.now() { panic("something is overdue") }
      changes.clear()
      desk.take_changes_into(edit changes)
    }

    spent += Clock.monotonic() - start
  }

  for source, edit broker in feed.brokers {
    broker.busy.retain(quote => stamper.untils[(source, quote.id)] > desk.now())
    broker.quiet.retain(quote => stamper.untils[(source, quote.id)] > desk.now())
  }

  check_ladders(desk, feed.live_quotes())
  each_message = nanoseconds_each(spent, desk.now())
  Console.print("{spent.ms()} ms: {each_message} ns a message, and {lapse_count} quotes lapsed")
}

fn main() { play(20_000_000) }
