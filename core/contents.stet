// The terms that claims use for one source's quotes. None of this is compiled.

import ./ladder { SortKey }
import ./slots { Placement }

pub type Contents = SpecMap<u64, Placement>

// The id now has this placement, or none, and every other id has what it had.
pub spec fn is_updated(before: Contents, after: Contents, id: u64, placed: Placement?) -> Bool {
  every other: u64 {
    after.get(other) == if other == id { placed } else { before.get(other) }
  }
}

// A step of a walk gives one of the quotes that were left, or none if they have all been visited.
pub spec fn is_step(before: Contents, after: Contents, found: (u64, Placement)?) -> Bool {
  if found is some((id, placed)) {
    before.get(id) == placed and is_updated(before, after, id, none)
  } else {
    every id: u64 { before.get(id) is none and after.get(id) is none }
  }
}

// The tonnage of all the quotes that are at one key of one book.
pub spec fn total_in(contents: Contents, book: Int, key: SortKey) -> Int {
  opaque

  claim result >= 0

  contents.entry_list().sum(entry => share_of(entry.value, book, key))
}

pub spec fn share_of(placed: Placement?, book: Int, key: SortKey) -> Int {
  if placed is some(quote) and quote.book == book and quote.key == key { quote.tonnes } else { 0 }
}

pub spec fn all_have_tonnage(contents: Contents) -> Bool {
  every id: u64 {
    if contents.get(id) is some(placed) { placed.tonnes > 0 }
  }
}

pub spec fn has_nothing(contents: Contents) -> Bool {
  every id: u64 { contents.get(id) is none }
}

pub proof fn nothing_totals_zero(contents: Contents, book: Int, key: SortKey) {
  about total_in(contents, book, key)
  claim if has_nothing(contents) { total_in(contents, book, key) == 0 }
}

// An update moves a total by the difference between the two quotes' shares of it.
pub proof fn update_moves_total(
  before: Contents,
  after: Contents,
  id: u64,
  placed: Placement?,
  book: Int,
  key: SortKey,
) {
  about is_updated(before, after, id, placed), total_in(before, book, key)

  require is_updated(before, after, id, placed)

  claim total_in(after, book, key)
    == total_in(before, book, key)
      - share_of(before.get(id), book, key)
      + share_of(placed, book, key)
  claim total_in(before, book, key) >= share_of(before.get(id), book, key)

  equal_totals(before.without(id), after.without(id), book, key)
}

// A total depends on which quotes there are, and not on their order.
pub proof fn equal_totals(a: Contents, b: Contents, book: Int, key: SortKey) {
  require every id: u64 { a.get(id) == b.get(id) }
  decreases a.size()
  claim total_in(a, book, key) == total_in(b, book, key)

  if a.entry_list().first() is some(entry) {
    equal_totals(a.without(entry.key), b.without(entry.key), book, key)
  }
}
