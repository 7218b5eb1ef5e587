// One side of one route: the total tonnage that all sources quote at each price. The best eight
// prices are in a ladder, and the rest wait in reserve.

import ./ladder { Ladder, Lane, SortKey, are_in_order, depth, vacant }
import ./merge { merge_ladders }
import ./reserve { Reserve }
import ./sparse { Level }

// The fields are in this order so that an edit to the reserve reads just one of a book's two cache
// lines, which also has the ladder's keys.
pub type Book {
  reserve: Reserve = Reserve(),
  // Whether `top` may have been edited since the last report.
  pub readonly is_touched: Bool = false,
  pub readonly top: Ladder = Ladder {},
}

pub spec fn Book.total_at(self, key: SortKey) -> Int { @top.total_at(key) + @reserve.total_at(key) }

// The reserve is empty unless `top` is full, and all of its keys come after those in `top`.
pub spec fn Book.is_valid(self) -> Bool { @top.is_valid() and @is_reserve_behind(@top.last_key()) }

// While a source is resending, its ladder may have pushed keys into reserve that `top` has room
// for.
pub spec fn Book.is_valid_with(self, staged: Ladder) -> Bool {
  @top.is_valid()
    and staged.is_valid()
    and @is_reserve_behind(min(@top.last_key(), staged.last_key()))
}

spec fn Book.is_reserve_behind(self, last: i32) -> Bool {
  every key: SortKey {
    if key <= last { @reserve.total_at(key) == 0 }
  }
}

// The total at one key differs by `change`, and all others are the same.
pub spec fn is_adjusted(before: Book, after: Book, key: SortKey, change: Int) -> Bool {
  every other: SortKey {
    after.total_at(other) == before.total_at(other) + if other == key { change } else { 0 }
  }
}

pub fn Book.new() -> Book {
  claim result.is_valid() and result.top == Ladder {} and not result.is_touched
  claim every key: SortKey { result.total_at(key) == 0 }

  Book {}
}

// Calls `keep` with the ladder, unless that has been done since the last report.
pub inline fn Book.touch(edit self, keep: fn(Ladder)) {
  if @is_touched { return }
  @is_touched = true
  keep(@top)
}

pub inline fn Book.mark_reported(edit self) { @is_touched = false }

// Adds tonnage, or with a negative change takes away some that was added before. If that shows on
// the ladder, the book is touched first.
internal inline fn Book.adjust(edit self, key: SortKey, change: Int, keep: fn(Ladder)) {
  proved require @is_valid() and change != 0 and @total_at(key) + change >= 0
  claim @is_valid() and is_adjusted(old self, self, key, change)

  if @adjust_if_deep(key, change) { return }
  @touch(keep)
  at = @top.place_of(key) else panic("the last row is no better")
  if @top.keys[at] != key { return @open_row(at, key, change) }
  @top.tonnes[at] += change
  if @top.tonnes[at] == 0 { @close_row(at) }
}

// Does the same if the key is too deep for the ladder, and otherwise returns false.
internal inline fn Book.adjust_if_deep(edit self, key: SortKey, change: Int) -> Bool {
  proved require @top.is_valid() and change != 0 and @total_at(key) + change >= 0
  claim result == (key > @top.last_key())
  claim @top == old @top and @is_touched == old @is_touched
  claim is_adjusted(old self, self, key, if result { change } else { 0 })

  if key <= @last_shown() { return false }
  @adjust_reserve(key, change)
  true
}

// Adds a quote from a source that's resending. If it might be shown, it goes in that source's own
// ladder, which has to be passed to `merge` before the book is edited in any other way.
internal inline fn Book.stage(edit self, edit staged: Ladder, key: SortKey, tonnes: Int) {
  proved require @is_valid_with(staged) and tonnes > 0
  claim @is_valid_with(staged) and @top == old @top and @is_touched == old @is_touched
  claim every other: SortKey {
    @total_at(other) + staged.total_at(other)
      == (old self).total_at(other)
        + (old staged).total_at(other)
        + if other == key { tonnes } else { 0 }
  }

  if @adjust_if_deep(key, tonnes) { return }
  at = staged.place_of(key) else return @adjust_reserve(key, tonnes)
  dropped = add_row(edit staged, at, key, tonnes) else return
  @adjust_reserve(dropped.key, dropped.tonnes)
}

// Merges a source's ladder with that of the other sources, and keeps what's left over in reserve.
internal inline fn Book.merge(edit self, staged: Ladder) {
  proved require @is_valid_with(staged)
  claim @is_valid() and @is_touched == old @is_touched
  claim every key: SortKey {
    @total_at(key) == (old self).total_at(key) + staged.total_at(key)
  }

  others = replace(edit @top, merge_ladders(@top, staged))
  @reserve.follow_now(@last_shown())
  @reserve_hidden_rows(others)
  @reserve_hidden_rows(staged)
}

inline fn Book.last_shown(self) -> i32 { @top.last_key() }

inline fn Book.adjust_reserve(edit self, key: SortKey, change: Int) {
  @reserve.adjust(key, change, @last_shown())
}

// Adds to the reserve those of a ladder's rows that are too deep to be shown.
inline fn Book.reserve_hidden_rows(edit self, ladder: Ladder) {
  proved require @top.is_valid() and ladder.is_valid()
  claim @top == old @top and @is_touched == old @is_touched
  claim every key: SortKey {
    @reserve.total_at(key)
      == (old @reserve).total_at(key) + if key > @last_shown() { ladder.total_at(key) } else { 0 }
  }

  for at in reverse 0..depth {
    invariant every k in at..depth { ladder.keys[k] == vacant or ladder.keys[k] > @last_shown() }
    invariant every key: SortKey {
      @reserve.total_at(key)
        == (old @reserve).total_at(key)
          + if at < depth and key >= ladder.keys[at] { ladder.total_at(key) } else { 0 }
    }

    if SortKey.of(ladder.keys[at]) is some(key) and not @adjust_if_deep(key, ladder.tonnes[at]) {
      return
    }
  }
}

// Makes a new row. Few edits do that or close one, so neither is inlined into their loops.
simd fn Book.open_row(edit self, at: Lane, key: SortKey, tonnes: Int) {
  proved require @is_valid() and tonnes > 0 and @top.is_place_of(key, at)
  claim @is_valid() and is_adjusted(old self, self, key, tonnes) and @is_touched == old @is_touched

  dropped = add_row(edit @top, at, key, tonnes)
  @reserve.follow(@last_shown())
  if dropped is some(level) { @adjust_reserve(level.key, level.tonnes) }
}

// Closes a row that has emptied, and promotes the best price in reserve to the last place.
simd fn Book.close_row(edit self, at: Lane) {
  proved require are_in_order(@top.keys) and @is_reserve_behind(@last_shown())
  proved require @top.keys[at] != vacant and @top.tonnes[at] == 0
  proved require every k in 0..depth { k == at or @top.is_valid_row(k) }
  claim @is_valid() and @is_touched == old @is_touched
  claim every key: SortKey { @total_at(key) == (old self).total_at(key) }

  next = @reserve.pop_best(@last_shown()) else return @top.close(at, vacant, 0)
  @top.close(at, next.key, next.tonnes)
  @reserve.follow(next.key)
}

// Adds tonnage at a key whose place is `at`. Returns the row that this pushes off the ladder.
inline fn add_row(edit ladder: Ladder, at: Lane, key: SortKey, tonnes: Int) -> Level? {
  proved require ladder.is_valid() and tonnes > 0 and ladder.is_place_of(key, at)
  claim ladder.is_valid() and ladder.last_key() <= (old ladder).last_key()
  claim if result is some(dropped) { dropped.key > ladder.last_key() and dropped.tonnes > 0 }
  claim every other: SortKey {
    ladder.total_at(other)
        + (if result is some(dropped) and dropped.key == other { dropped.tonnes } else { 0 })
      == (old ladder).total_at(other) + if other == key { tonnes } else { 0 }
  }

  if ladder.keys[at] == key {
    ladder.tonnes[at] += tonnes
    return none
  }

  (last_key, last_tonnes) = (ladder.keys[depth - 1], ladder.tonnes[depth - 1])
  ladder.open(at, key, tonnes)
  Level { key: try SortKey.of(last_key), tonnes: last_tonnes }
}
