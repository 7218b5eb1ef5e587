// The proofs that a disconnect which is undone does no harm. Nothing calls these.

part of desk

// Disconnects a source in good standing, and reconnects it straight away.
pub fn reconnect_undoes_disconnect(desk: Desk, source: Int) -> ProofOnly<Bool> {
  require 0 <= source < desk.source_count() and not desk.is_excluded(source)
  claim result

  var dropped = copy desk
  dropped.exclude_source(source)
  is_back = dropped.reconnect_source(source)

  proof quotes_decide_ladders(dropped, desk)
  proof_only(is_back and show_the_same(dropped, desk))
}

// Gives two copies of a desk the same messages, while one has a source disconnected. If that source
// can then be reconnected, it has missed nothing.
pub fn reconnect_hides_no_loss(desk: Desk, source: Int, messages: [Message]) -> ProofOnly<Bool> {
  require 0 <= source < desk.source_count() and not desk.is_excluded(source)
  require messages.all(message => message.source == source)
  claim result

  var dropped = copy desk, steady = copy desk
  dropped.exclude_source(source)
  for message in messages {
    invariant differ_only_in(desk, dropped, source) and differ_only_in(desk, steady, source)
    invariant is_up_to_date(dropped, steady, source)

    _ = dropped.receive(message)
    _ = steady.receive(message)
  }

  is_back = dropped.reconnect_source(source)

  proof if is_back { quotes_decide_ladders(dropped, steady) }
  proof_only(not is_back or show_the_same(dropped, steady))
}

// What can happen to a source's line while it sends nothing.
pub type Blip = disconnect | reconnect | advance(Int)

// However often its line drops and comes back, a source that sends nothing for as long as its limit
// has no quote on any ladder.
pub fn blips_hide_no_silence(desk: Desk, source: Int, blips: [Blip]) -> ProofOnly<Bool> {
  require 0 <= source < desk.source_count()
  claim result

  var later = copy desk
  for blip in blips {
    // No blip moves the deadline, and the desk shows no source that's past its own.
    invariant keeps_limits(desk, later) and keeps_silences(desk, later)

    match blip {
      :disconnect => later.exclude_source(source)
      :reconnect => { _ = later.reconnect_source(source) }
      :advance(time) => { _ = later.advance_to(time) }
    }
  }

  spec start = desk.sources[source]
  proof_only(
    if start.silence_limit is some(limit) and later.now() - start.silent_since >= limit {
      every id: u64 { later.live_quote(source, id) is none }
    }
  )
}

spec fn show_the_same(a: Desk, b: Desk) -> Bool {
  have_same_quotes(a, b) and have_same_ladders(a, b) and every source in 0..a.sources.size {
    identical(a.sources[source].sequence, b.sources[source].sequence)
  }
}

// Anything that one desk has parked for the source is what the other has live, at the same numbers.
spec fn is_up_to_date(dropped: Desk, steady: Desk, source: Int) -> Bool {
  (offline, online) = (dropped.sources[source], steady.sources[source])
  parked = offline.parked else return true
  not online.sequence.is_excluded
    and has_same_numbers(offline, online)
    and every id: u64 { keeps_quote(parked, online.live, id) }
}
