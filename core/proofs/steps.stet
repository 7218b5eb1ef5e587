// The proof that it makes no difference how the time is advanced. Nothing calls this.

part of desk

// Advances one copy of a desk to each of the stops and then to `end`, and another straight there.
pub fn steps_match_jump(desk: Desk, stops: [Int], end: Int) -> ProofOnly<Bool> {
  require stops.all(stop => stop <= end)
  claim result

  var stepped = copy desk, jumped = copy desk
  told_in_steps = advance_in_steps(edit stepped, stops, end)
  told_at_once = jumped.advance_to(end)

  proof order_is_unique(told_in_steps, told_at_once)
  proof quotes_decide_ladders(stepped, jumped)
  proof_only(
    told_in_steps == told_at_once
      and stepped.now() == jumped.now()
      and have_same_sources(stepped, jumped)
      and have_same_ladders(stepped, jumped)
  )
}

spec fn have_same_sources(a: Desk, b: Desk) -> Bool {
  a.sources.size == b.sources.size and every source in 0..a.sources.size {
    a.sources[source].sequence.is_excluded == b.sources[source].sequence.is_excluded
      and has_same_numbers(a.sources[source], b.sources[source])
      and has_same_deadline(a.sources[source], b.sources[source])
      and a.is_parked(source) == b.is_parked(source)
      and every id: u64 {
        keeps_quote(a.sources[source].live, b.sources[source].live, id)
          and a.parked_quote(source, id) == b.parked_quote(source, id)
      }
  }
}

// This is what `advance_to` claims of a single call.
spec fn has_reached(start: Desk, desk: Desk, told: [Expiry]) -> Bool {
  desk.books.size() == start.books.size()
    and desk.sources.size == start.sources.size
    and (every source in 0..desk.sources.size {
      is_advanced(start.sources[source], desk.sources[source], desk.time)
    })
    and are_in_order(told)
    and every expiry: Expiry {
      told.has(expiry) == (start.is_pending(expiry) and expiry.time <= desk.time)
    }
}

fn advance_in_steps(edit desk: Desk, stops: [Int], end: Int) -> List<Expiry> {
  proved require stops.all(stop => stop <= end)
  claim has_reached(old desk, desk, result) and desk.time == max(old desk.time, end)

  start = copy desk
  var told = List<Expiry>()
  for stop in stops { step(start, edit desk, edit told, stop) }

  step(start, edit desk, edit told, end)
  told
}

fn step(start: Desk, edit desk: Desk, edit told: List<Expiry>, time: Int) {
  proved require has_reached(start, desk, told)
  claim has_reached(start, desk, told) and desk.time == max(old desk.time, time)

  prove every expiry: Expiry {
    desk.is_pending(expiry) == (start.is_pending(expiry) and expiry.time > desk.time)
  }

  told.append(desk.advance_to(time))
}

// There's only one way to put the same reports in order.
proof fn order_is_unique(a: [Expiry], b: [Expiry]) {
  require are_in_order(a) and are_in_order(b)
  require every expiry: Expiry { a.has(expiry) == b.has(expiry) }
  decreases a.size
  claim a == b

  if a.size > 0 and b.size > 0 {
    // Each list's last report is in the other, so neither can come before the other's.
    prove a[a.size - 1] == b[b.size - 1]
    order_is_unique(a[..a.size - 1], b[..b.size - 1])
  }
}
