// A source's quotes with their lapse times, whether they're live or parked for a reconnect.

part of desk

type Holdings { quotes: Quotes = Quotes(), lapses: Lapses = Lapses() }

// No quote is for 0 tonnes, and each lapse time belongs to a quote.
spec fn Holdings.is_valid(self) -> Bool {
  all_have_tonnage(@quotes.contents()) and every id: u64 {
    @lapses.time_of(id) is none or @quotes.contents().get(id) is not none
  }
}

// Puts other holdings on the ladders in place of these, and returns these.
fn Holdings.swap(edit self, edit books: Books, take incoming: Holdings) -> Holdings {
  proved require all_have_tonnage(@quotes.contents()) and books.includes(@quotes)
  proved require all_have_tonnage(incoming.quotes.contents())
  claim identical(self, old incoming) and identical(result, old self)
  claim keeps_others(old books, old @quotes, books, @quotes)

  books.swap_source(@quotes, incoming.quotes)
  replace(edit self, incoming)
}

// The test saves a call for each message of a source that has no lapse times.
inline fn Holdings.forget_lapse(edit self, id: u64) {
  if not @lapses.is_empty() { @lapses.remove(id) }
}

// Removes a quote along with its lapse time, and returns it.
inline fn Holdings.remove_lapsed(edit self, id: u64) -> Placement {
  @lapses.remove(id)
  @quotes.remove(id) else panic("each lapse time belongs to a quote")
}

// Removes the quotes whose lapse times have come, without reporting them.
fn Holdings.drop_lapsed(edit self, now: Int) {
  claim every id: u64 {
    has_lapsed = (old @lapses).time_of(id) is some(until) and until <= now
    @quotes.contents().get(id) == (if has_lapsed { none } else { (old @quotes).contents().get(id) })
      and @lapses.time_of(id) == if has_lapsed { none } else { (old @lapses).time_of(id) }
  }

  while @lapses.first() is some(lapse) and lapse.time <= now {
    invariant every id: u64 {
      if @lapses.time_of(id) == (old @lapses).time_of(id) {
        @quotes.contents().get(id) == (old @quotes).contents().get(id)
      } else {
        @lapses.time_of(id) is none
          and @quotes.contents().get(id) is none
          and (old @lapses).time_of(id) is some(until)
          and until <= now
      }
    }

    _ = @remove_lapsed(lapse.id)
  }
}
