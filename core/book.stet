// One side of one route: the total tonnage that all sources quote at each price. The best eight
// prices are in a ladder, and the rest wait in reserve.

import ./ladder { Ladder, Lane, SortKey, depth, vacant }
import ./merge { add_matching, merge_keys }
import ./reserve { Reserve }
import ./sparse { Level }

// The reserve is empty unless `top` is full, and all of its keys come after those in `top`.
//
// The fields are in this order so that an edit to the reserve reads just one of a book's two cache
// lines, which also has the ladder's keys.
pub type Book {
  reserve: Reserve = Reserve(),
  is_touched: Bool = false,  // Whether `top` may have been edited since the last report.
  pub readonly top: Ladder = Ladder {},
}

pub fn Book.new() -> Book { Book {} }

// Calls `keep` with the ladder, unless that has been done since the last report.
pub inline fn Book.touch(edit self, keep: fn(Ladder)) {
  if @is_touched { return }
  @is_touched = true
  keep(@top)
}

pub inline fn Book.mark_reported(edit self) { @is_touched = false }

// Adds tonnage, or with a negative change takes away some that was added before. If that shows on
// the ladder, the book is touched first.
pub inline fn Book.adjust(edit self, key: SortKey, change: Int, keep: fn(Ladder)) {
  if @adjust_if_deep(key, change) { return }
  @touch(keep)
  at = @top.place_of(key) else panic("the last row is no better")
  if @top.keys[at] != key { return @open_row(at, key, change) }
  @top.tonnes[at] += change
  if @top.tonnes[at] == 0 { @close_row(at) }
}

// Does the same if the key is too deep for the ladder, and otherwise returns false.
pub inline fn Book.adjust_if_deep(edit self, key: SortKey, change: Int) -> Bool {
  if key <= @last_shown() { return false }
  @adjust_reserve(key, change)
  true
}

// Adds a quote from a source that's resending. If it might be shown, it goes in that source's own
// ladder, which has to be passed to `merge` before the book is edited in any other way.
pub inline fn Book.stage(edit self, edit staged: Ladder, key: SortKey, tonnes: Int) {
  if @adjust_if_deep(key, tonnes) { return }
  at = staged.place_of(key) else return @adjust_reserve(key, tonnes)
  dropped = add_row(edit staged, at, key, tonnes) else return
  @adjust_reserve(dropped.key, dropped.tonnes)
}

// Merges a source's ladder with that of the other sources, and keeps what's left over in reserve.
pub inline fn Book.merge(edit self, staged: Ladder) {
  var merged = Ladder { keys: merge_keys(@top.keys, staged.keys) }
  add_matching(edit merged, @top)
  add_matching(edit merged, staged)
  others = replace(edit @top, merged)
  @reserve.follow_now(@last_shown())
  @reserve_hidden_rows(others)
  @reserve_hidden_rows(staged)
}

inline fn Book.last_shown(self) -> i32 { @top.keys[depth - 1] }

inline fn Book.adjust_reserve(edit self, key: SortKey, change: Int) {
  @reserve.adjust(key, change, @last_shown())
}

// Adds to the reserve those of a ladder's rows that are too deep to be shown.
inline fn Book.reserve_hidden_rows(edit self, ladder: Ladder) {
  for at in reverse 0..depth {
    if SortKey.of(ladder.keys[at]) is some(key) and not @adjust_if_deep(key, ladder.tonnes[at]) {
      return
    }
  }
}

// Makes a new row. Few edits do that or close one, so neither is inlined into their loops.
simd fn Book.open_row(edit self, at: Lane, key: SortKey, tonnes: Int) {
  dropped = add_row(edit @top, at, key, tonnes)
  @reserve.follow(@last_shown())
  if dropped is some(level) { @adjust_reserve(level.key, level.tonnes) }
}

// Closes a row that has emptied, and promotes the best price in reserve to the last place.
simd fn Book.close_row(edit self, at: Lane) {
  next = @reserve.pop_best(@last_shown()) else return @top.close(at, vacant, 0)
  @top.close(at, next.key, next.tonnes)
  @reserve.follow(next.key)
}

// Adds tonnage at a key whose place is `at`. Returns the row that this pushes off the ladder.
inline fn add_row(edit ladder: Ladder, at: Lane, key: SortKey, tonnes: Int) -> Level? {
  if ladder.keys[at] == key {
    ladder.tonnes[at] += tonnes
    return none
  }

  (last_key, last_tonnes) = (ladder.keys[depth - 1], ladder.tonnes[depth - 1])
  ladder.open(at, key, tonnes)
  Level { key: try SortKey.of(last_key), tonnes: last_tonnes }
}
