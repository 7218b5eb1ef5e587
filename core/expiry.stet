// The desk's time, and what falls due as it advances.

part of desk

// The desk's time. It starts at 0, and only `advance_to` moves it.
pub fn Desk.now(self) -> Int { @time }

// Has the source excluded once it has been silent for this long, counting from now at the earliest.
// Pass none to remove the limit.
pub fn Desk.set_silence_limit(edit self, source: Int, limit: Int?) {
  require 0 <= source < @source_count()
  require if limit is some(length) { length >= 1 }
  claim identical(@sources[source], Source {
    ..old @sources[source],
    silence_limit: limit,
    silent_since: @now(),
  })

  claim differ_only_in(old self, self, source)

  @sources[source].silence_limit = limit
  @sources[source].silent_since = @time
}

// Returns the earliest time to which advancing would report something, if there is one.
pub fn Desk.next_due(self) -> Int? {
  claim if result is some(time) {
    any expiry: Expiry { @is_pending(expiry) and expiry.time == time }
  }

  claim every expiry: Expiry {
    if @is_pending(expiry) { result is some(time) and @now() < time <= expiry.time }
  }

  due = try @first_due()
  proof first_due_is_pending(self, due)
  due.time
}

// Moves the desk's time on, and returns what fell due on the way, in order. It does nothing unless
// `time` is later than the desk's.
pub fn Desk.advance_to(edit self, time: Int) -> List<Expiry> {
  claim @now() == max(old @time, time)
  claim if time <= old @time { result.is_empty() and identical(self, old self) }

  // It reports all that falls due by then, each once, and nothing else.
  claim are_in_order(result)
  claim every expiry: Expiry {
    result.has(expiry) == ((old self).is_pending(expiry) and expiry.time <= time)
  }

  claim @books.size() == (old @books).size() and @sources.size == old @sources.size
  claim every source in 0..@sources.size {
    is_advanced((old @sources)[source], @sources[source], time)
  }

  var expiries = List<Expiry>()
  while @first_due() is some(due) and due.time <= time {
    invariant every source in 0..@sources.size {
      is_partly_advanced((old @sources)[source], @sources[source], time)
    }

    invariant every expiry: Expiry {
      (old self).is_pending(expiry) == (expiries.has(expiry) or @is_pending(expiry))
    }

    invariant every expiry: Expiry {
      if @is_pending(expiry) { expiries.all(done => precedes(done, expiry)) }
    }

    expiries.push(@expire(due))
  }

  if time > @time { @drop_lapsed_parked(time) }
  @time = max(@time, time)
  expiries
}

// Parked quotes lapse unreported, since they're on no ladder.
fn Desk.drop_lapsed_parked(edit self, now: Int) {
  claim identical(self, Desk { ..old self, sources: @sources })
  claim @sources.size == old @sources.size
  claim every at in 0..@sources.size { is_parked_advanced((old @sources)[at], @sources[at], now) }

  for index in 0..@sources.size {
    invariant every at in 0..index { is_parked_advanced((old @sources)[at], @sources[at], now) }
    invariant every at in index..@sources.size { identical(@sources[at], (old @sources)[at]) }

    if edit @sources[index].parked is some(parked) { parked.drop_lapsed(now) }
  }
}

// When a source's next quote lapses, or when it falls silent.
data Due { time: Int, source: Int, is_silence: Bool }

// A desk has only a few sources, so it asks each of them, and no message has to keep them in order.
fn Desk.first_due(self) -> Due? {
  claim is_first_due(@sources, @sources.size, result)

  var first: Due? = none
  for index, source in @sources {
    if source.live.lapses.first() is some(lapse) {
      first = first_of(first, Due { time: lapse.time, source: index, is_silence: false })
    }

    if not source.sequence.is_excluded and source.silence_time() is some(time) {
      first = first_of(first, Due { time, source: index, is_silence: true })
    }
  }

  first
}

// At the same time, a lapse comes before a silence, and otherwise what was found first stays.
inline fn first_of(found: Due?, other: Due) -> Due {
  due = found else return other
  if (other.time, other.is_silence) < (due.time, due.is_silence) { other } else { due }
}

fn Desk.expire(edit self, due: Due) -> Expiry {
  proved require is_first_due(@sources, @sources.size, due)
  claim @time == old @time and @books.reported == old @books.reported
  claim differ_only_in(old self, self, due.source)
  claim is_partly_advanced((old @sources)[due.source], @sources[due.source], due.time)
  claim result.time == due.time and due.time > @time
  claim every expiry: Expiry {
    (old self).is_pending(expiry) == (expiry == result or @is_pending(expiry))
  }

  claim every expiry: Expiry {
    if @is_pending(expiry) { precedes(result, expiry) }
  }

  Due { time, source, is_silence } = due
  if is_silence {
    _ = @sources[source].exclude(edit @books)
    Expiry { time, source, cause: :silence }
  } else {
    Expiry { time, source, cause: :lapse(@sources[source].lapse_first(edit @books)) }
  }
}

// Withdraws the quote that's first to lapse, and returns it.
fn Source.lapse_first(edit self, edit books: Books) -> Quote {
  proved require @is_valid() and books.includes(@live.quotes)
  claim @is_valid() and keeps_others(old books, old @live.quotes, books, @live.quotes)
  claim quote_in(old @live.quotes, result.id) == result

  lapse = @live.lapses.first() else panic("a lapse is due")
  placed = @live.remove_lapsed(lapse.id)
  books.subtract(placed)

  side = Side.all[placed.book % 2]
  price = Int(placed.key) * sign_of(side)
  Quote { id: lapse.id, route: placed.book / 2, side, price, tonnes: placed.tonnes }
}

// When the source's silence reaches its limit, unless that's past the largest time.
inline fn Source.silence_time(self) -> Int? { @silent_since.checked_add(try @silence_limit) }
