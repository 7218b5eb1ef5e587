// The desk's time, and what falls due as it advances.

part of desk

// The desk's time. It starts at 0, and only `advance_to` moves it.
pub fn Desk.now(self) -> Int { @time }

// Has the source excluded once it has been silent for this long, counting from now at the earliest.
// Pass none to remove the limit.
pub fn Desk.set_silence_limit(edit self, source: Int, limit: Int?) {
  require 0 <= source < @source_count()
  require if limit is some(length) { length >= 1 }

  @sources[source].silence_limit = limit
  @sources[source].silent_since = @time
}

// Returns the earliest time to which advancing would report something, if there is one.
pub fn Desk.next_due(self) -> Int? { @first_due()?.time }

// Moves the desk's time on, and returns what fell due on the way, in order. It does nothing unless
// `time` is later than the desk's.
pub fn Desk.advance_to(edit self, time: Int) -> List<Expiry> {
  var expiries = List<Expiry>()
  while @first_due() is some(due) and due.time <= time { expiries.push(@expire(due)) }
  @time = max(@time, time)
  expiries
}

// When a source next has something due.
data Due { time: Int, source: Int }

// A desk has only a few sources, so it asks each of them, and no message has to keep them in order.
fn Desk.first_due(self) -> Due? {
  var first: Due? = none
  for index, source in @sources {
    if source.silence_time() is some(time) { first = earlier(first, Due { time, source: index }) }
  }

  first
}

// In a tie, the one that was found first stays.
inline fn earlier(found: Due?, other: Due) -> Due {
  if found is some(due) and due.time <= other.time { due } else { other }
}

fn Desk.expire(edit self, due: Due) -> Expiry {
  @exclude_source(due.source)
  Expiry { time: due.time, source: due.source, cause: :silence }
}

// When the source will fall silent if it sends nothing. That's never, if it's past the largest
// time.
inline fn Source.silence_time(self) -> Int? {
  if @sequence.is_excluded { none } else { @silent_since.checked_add(try @silence_limit) }
}
