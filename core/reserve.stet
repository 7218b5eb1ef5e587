// The prices that are too deep for a ladder.
//
// Most of them are just behind its last row. So those have a window with a cell for each price,
// where an edit needs no search. The window follows the ladder as the market moves.

import masks
import ./ladder { SortKey, vacant }
import ./sparse { Level, SparseLevels }

const width = 128

// The window starts this far before the ladder's last key, so that the ladder can wander as far
// again either way before the window has to move.
const margin = 16

// After a move, the window stays put until it has been asked to follow this many times. Otherwise
// a last row that jumps to and fro over a gap would move it with every message.
const patience = 128

// How many cells are searched at once.
const block = 16

type Cells = [u32; width]

pub type Reserve {
  first_key: i32 = vacant,          // The key of the first cell.
  wait: u8 = 0,                     // How many more times it stays put.
  cells: Box<Cells>? = none,        // A market whose prices are far apart never needs these.
  rest: Box<SparseLevels>? = none,  // What's outside the window, or too much for a cell.
}

pub spec fn Reserve.total_at(self, key: SortKey) -> Int {
  claim result >= 0

  @in_window(key) + if @rest is some(rest) { rest.total_at(key) } else { 0 }
}

spec fn Reserve.in_window(self, key: SortKey) -> Int {
  at = key - @first_key
  if @cells is some(cells) and 0 <= at < width { cells[at] } else { 0 }
}

// The total at one key differs by `change`, and all others are the same.
spec fn is_adjusted(before: Reserve, after: Reserve, key: SortKey, change: Int) -> Bool {
  every other: SortKey {
    after.total_at(other) == before.total_at(other) + if other == key { change } else { 0 }
  }
}

spec fn has_same_totals(before: Reserve, after: Reserve) -> Bool {
  every key: SortKey { after.total_at(key) == before.total_at(key) }
}

pub fn Reserve.new() -> Reserve {
  claim every key: SortKey { result.total_at(key) == 0 }

  Reserve {}
}

// Adds tonnage, or with a negative change takes away some that was added before. The ladder's last
// key says where the window should be, and has no effect on any total.
internal inline fn Reserve.adjust(edit self, key: SortKey, change: Int, last_shown: i32) {
  proved require change != 0 and @total_at(key) + change >= 0
  claim is_adjusted(old self, self, key, change)

  if not @adjust_cell(key, change) { @adjust_elsewhere(key, change, last_shown) }
}

// Removes and returns the best level. No key in reserve may be as good as `last_shown`.
internal inline fn Reserve.pop_best(edit self, last_shown: i32) -> Level? {
  proved require every key: SortKey {
    if key <= last_shown { @total_at(key) == 0 }
  }

  claim if result is some(best) {
    best.tonnes == (old self).total_at(best.key) and best.tonnes > 0
  }

  claim every key: SortKey {
    @total_at(key) == if result?.key == key { 0 } else { (old self).total_at(key) }
  }

  claim every key: SortKey {
    if key <= (result?.key else vacant) { @total_at(key) == 0 }
  }

  best = @pop_from_window(last_shown)
  if @rest is not none { return @pop_best_with_rest(best) }

  // With nothing to promote, the ladder is no longer full, and needs no cells behind it.
  if best is none { @cells = none }
  best
}

// Call this when the ladder's last row changes, to keep the window just behind it.
pub inline fn Reserve.follow(edit self, last_shown: i32) {
  claim has_same_totals(old self, self)

  if @wait > 0 {
    @wait -= 1
  } else if @is_out_of_place(last_shown) {
    @move_window(last_shown)
    @wait = patience
  }
}

// Does the same without waiting, for a caller whose own work outweighs a move.
pub inline fn Reserve.follow_now(edit self, last_shown: i32) {
  claim has_same_totals(old self, self)

  if @is_out_of_place(last_shown) { @move_window(last_shown) }
}

inline fn Reserve.is_out_of_place(self, last_shown: i32) -> Bool {
  not 0 <= @cell_of(last_shown) <= 2 * margin
}

// The result is outside the window if the key is.
inline fn Reserve.cell_of(self, key: i32) -> Int { Int(key) - @first_key }

// Returns false, and changes nothing, if the key has no cell or the result wouldn't fit in it.
inline fn Reserve.adjust_cell(edit self, key: SortKey, change: Int) -> Bool {
  at = @cell_of(key)
  if not 0 <= at < width { return false }
  edit cells = @cells else return false
  cells[at] = u32.of(cells[at] + change) else return false
  true
}

// Removes and returns the window's best level. None may be as good as `last_shown`.
inline fn Reserve.pop_from_window(edit self, last_shown: i32) -> Level? {
  from = @cell_of(last_shown)
  edit cells = @cells else return none
  at = try first_used(cells, from)
  Level { key: SortKey(@first_key + at), tonnes: replace(edit cells[at], 0) }
}

// Returns the first cell that has tonnage. Those before `from` have to be empty.
inline fn first_used(cells: Cells, from: Int) -> Int? {
  claim if result is some(at) { 0 <= at < width and cells[at] != 0 }
  claim every at in max(from, 0)..(result else width) { cells[at] == 0 }

  for start in max(from, 0)..width by block {
    at = min(start, width - block)
    used = masks.bitmask_x16(k => cells[at + k] != 0)
    if used != 0 { return at + used.trailing_zeros() }
  }

  none
}

fn Reserve.adjust_elsewhere(edit self, key: SortKey, change: Int, last_shown: i32) {
  proved require change != 0 and @total_at(key) + change >= 0
  proved require change > 0 or @in_window(key) + change < 0
  claim is_adjusted(old self, self, key, change)

  if change > 0 { @add(key, change) } else { @subtract_elsewhere(key, -change) }
  @follow(last_shown)
}

fn Reserve.add(edit self, key: SortKey, tonnes: Int) {
  proved require tonnes > 0
  claim is_adjusted(old self, self, key, tonnes)

  if @cells is none and 0 <= @cell_of(key) < width { @cells = Box.of([u32(0); width]) }
  if @adjust_cell(key, tonnes) { return }
  if @rest is none { @rest = Box.of(SparseLevels()) }
  if edit @rest is some(rest) { rest.add(key, tonnes) }
}

fn Reserve.subtract_elsewhere(edit self, key: SortKey, tonnes: Int) {
  proved require @in_window(key) < tonnes <= @total_at(key)
  claim is_adjusted(old self, self, key, -tonnes)

  var owed = tonnes
  at = @cell_of(key)
  if 0 <= at < width and edit @cells is some(cells) { owed -= replace(edit cells[at], 0) }

  edit rest = @rest else panic("only what was added is subtracted")
  rest.subtract(key, owed)
  if rest.is_empty() { @rest = none }
}

// Finishes `pop_best`, given the level that it took from the window.
fn Reserve.pop_best_with_rest(edit self, from_window: Level?) -> Level? {
  proved require if from_window is some(level) { level.tonnes > 0 }

  best = @pop_rest_up_to(from_window?.key else vacant) else return from_window
  other = from_window else return best
  if other.key == best.key {
    return Level { key: best.key, tonnes: best.tonnes + other.tonnes }
  }

  @add(other.key, other.tonnes)
  best
}

fn Reserve.pop_rest_up_to(edit self, limit: Int) -> Level? {
  edit rest = @rest else return none
  best = rest.pop_up_to(limit)
  if rest.is_empty() { @rest = none }
  best
}

// Takes out all that the old window holds or the new one covers, and adds it again.
fn Reserve.move_window(edit self, last_shown: i32) {
  claim has_same_totals(old self, self)

  var moved = List<Level>()
  if @cells.take() is some(cells) {
    for at, tonnes in cells {
      invariant every key: SortKey {
        total_in(moved, key) == if key - @first_key < at { (old self).in_window(key) } else { 0 }
      }

      if tonnes != 0 { moved.push(Level { key: SortKey(@first_key + at), tonnes }) }
    }
  }

  @first_key = last_shown.saturating_sub(margin)
  while @pop_rest_up_to(Int(@first_key) + width - 1) is some(level) {
    invariant moved.all(other => other.tonnes > 0)
    invariant every key: SortKey {
      @total_at(key) + total_in(moved, key) == (old self).total_at(key)
    }

    moved.push(level)
  }

  for at, level in reverse moved {
    invariant every key: SortKey {
      @total_at(key) + total_in(moved[..at], key) == (old self).total_at(key)
    }

    @add(level.key, level.tonnes)
  }
}

spec fn total_in(levels: [Level], key: SortKey) -> Int {
  levels.sum(level => if level.key == key { level.tonnes } else { 0 })
}
