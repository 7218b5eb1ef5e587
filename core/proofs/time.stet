// Terms and lemmas for what falls due first, for the stages of an advance and for timed resends.

part of desk

// Nothing falls due until after that time.
spec fn Source.is_clear_to(self, time: Int) -> Bool {
  not @falls_silent_by(time) and every id: u64 { not @lapses_by(id, time) }
}

// Of all that these sources have due, this is the first. It's none if they have nothing.
spec fn is_first_due(sources: [Source], count: Int, first: Due?) -> Bool {
  count <= sources.size
    and (every index in 0..count { has_nothing_before(sources[index], index, first) })
    and if first is some(due) {
      0 <= due.source < count
        and if due.is_silence {
          sources[due.source].falls_silent_by(due.time)
        } else {
          any id: u64 { sources[due.source].live.lapses.time_of(id) == due.time }
        }
    }
}

spec fn has_nothing_before(source: Source, index: Int, first: Due?) -> Bool {
  due = first else return source.is_clear_to(Int.max_value())
  lapses_to = if due.is_silence or index < due.source { due.time } else { due.time - 1 }
  silence_to = if due.is_silence and index < due.source { due.time } else { due.time - 1 }
  not source.falls_silent_by(silence_to) and every id: u64 { not source.lapses_by(id, lapses_to) }
}

proof fn first_due_is_pending(desk: Desk, due: Due) {
  require is_first_due(desk.sources, desk.sources.size, due)
  claim any expiry: Expiry { desk.is_pending(expiry) and expiry.time == due.time }

  spec source = desk.sources[due.source]
  if due.is_silence {
    prove desk.is_pending(Expiry { time: due.time, source: due.source, cause: :silence })
  } else if source.live.lapses.first() is some(lapse)
      and quote_in(source.live.quotes, lapse.id) is some(quote) {
    prove desk.is_pending(Expiry { time: due.time, source: due.source, cause: :lapse(quote) })
  }
}

// Only things that are due by that time have happened to the source, though maybe not all of them.
spec fn is_partly_advanced(before: Source, after: Source, time: Int) -> Bool {
  has_same_numbers(before, after)
    and has_same_deadline(before, after)
    and identical(after.parked, before.parked)
    and (after.sequence.is_excluded == before.sequence.is_excluded or before.falls_silent_by(time))
    and every id: u64 {
      keeps_quote(before.live, after.live, id)
        or (after.live.quotes.contents().get(id) is none
          and (before.falls_silent_by(time) or before.lapses_by(id, time)))
    }
}

// All that has happened to the source is that its parked quotes have lapsed, up to that time.
spec fn is_parked_advanced(before: Source, after: Source, time: Int) -> Bool {
  identical(after, Source { ..before, parked: after.parked })
    and keeps_firm_parked(before, after, time)
}

proof fn same_quote_is_stored(plain: [Quote], resent: [TimedQuote], id: u64, now: Int) {
  require plain.size == resent.size
  require every at in 0..plain.size {
    plain[at].id == resent[at].quote.id and if_live(plain[at]) == if_firm(resent[at], now)?.quote
  }

  claim last_with_id(plain, id) == last_stored(resent, id, now)?.quote

  if plain.size > 0 {
    same_quote_is_stored(plain[..plain.size - 1], resent[..resent.size - 1], id, now)
  }
}
