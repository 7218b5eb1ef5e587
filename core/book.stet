// One side of one route: the total tonnage that all sources quote at each price. The best eight
// prices are in a ladder, and the rest wait in reserve.

import ./ladder { Ladder, Lane, SortKey, depth, vacant }
import ./merge { add_matching, merge_keys }
import ./reserve { Reserve }
import ./sparse { Level }

// The reserve is empty unless `top` is full, and all of its keys come after those in `top`.
//
// The fields are in this order so that an edit to the reserve reads just one of a book's two cache
// lines, which also has the ladder's keys.
pub type Book {
  reserve: Reserve = Reserve(),
  pub is_touched: Bool = false,  // Whether `top` may have been edited since the last report.
  pub readonly top: Ladder = Ladder {},
}

pub fn Book.new() -> Book { Book {} }

// Says whether tonnage at this key would be on the ladder.
pub inline fn Book.would_show(self, key: SortKey) -> Bool { key <= @top.keys[depth - 1] }

pub inline fn Book.add(edit self, key: SortKey, tonnes: Int) {
  if not @would_show(key) { return @reserve.add(key, tonnes) }
  at = @top.place_of(key) else panic("the last row is no better")
  if add_row(edit @top, at, key, tonnes) is some(dropped) {
    @reserve.follow(@top.keys[depth - 1])
    @reserve.add(dropped.key, dropped.tonnes)
  }
}

// Takes away tonnage that was added before.
pub inline fn Book.subtract(edit self, key: SortKey, tonnes: Int) {
  if not @would_show(key) { return @reserve.subtract(key, tonnes) }
  at = @top.place_of(key) else panic("the last row is no better")
  @top.tonnes[at] -= tonnes
  if @top.tonnes[at] > 0 { return }

  if @reserve.pop_best(@top.keys[depth - 1]) is some(next) {
    @top.close(at, next.key, next.tonnes)
    @reserve.follow(next.key)
  } else {
    @top.close(at, vacant, 0)
  }
}

// Adds a quote from a source that's resending. If it might be shown, it goes in that source's own
// ladder, which has to be passed to `merge` before the book is edited in any other way.
pub inline fn Book.stage(edit self, edit staged: Ladder, key: SortKey, tonnes: Int) {
  if @would_show(key) and staged.place_of(key) is some(at) {
    if add_row(edit staged, at, key, tonnes) is some(dropped) {
      @reserve.add(dropped.key, dropped.tonnes)
    }
  } else {
    @reserve.add(key, tonnes)
  }
}

// Merges a source's ladder with that of the other sources, and keeps what's left over in reserve.
pub inline fn Book.merge(edit self, staged: Ladder) {
  var merged = Ladder { keys: merge_keys(@top.keys, staged.keys) }
  add_matching(edit merged, @top)
  add_matching(edit merged, staged)
  @reserve.follow(merged.keys[depth - 1])
  reserve_rows_after(merged.keys[depth - 1], @top, edit @reserve)
  reserve_rows_after(merged.keys[depth - 1], staged, edit @reserve)
  @top = merged
}

// Adds tonnage at a key whose place is `at`. Returns the row that this pushes off the ladder.
inline fn add_row(edit ladder: Ladder, at: Lane, key: SortKey, tonnes: Int) -> Level? {
  if ladder.keys[at] == key {
    ladder.tonnes[at] += tonnes
    return none
  }

  (last_key, last_tonnes) = (ladder.keys[depth - 1], ladder.tonnes[depth - 1])
  ladder.open(at, key, tonnes)
  Level { key: try SortKey.of(last_key), tonnes: last_tonnes }
}

inline fn reserve_rows_after(last_shown: i32, ladder: Ladder, edit reserve: Reserve) {
  for at in reverse 0..depth {
    if ladder.keys[at] <= last_shown { return }
    if SortKey.of(ladder.keys[at]) is some(key) { reserve.add(key, ladder.tonnes[at]) }
  }
}
