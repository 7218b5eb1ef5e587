// The prices that are too deep for a ladder.
//
// Most of them are just behind its last row. So those have a window with a cell for each price,
// where an edit needs no search. The window follows the ladder as the market moves.

import masks
import ./ladder { SortKey, vacant }
import ./sparse { Level, SparseLevels }

const width = 128

// The window starts this far before the ladder's last key, so that the ladder can wander as far
// again either way before the window has to move.
const margin = 16

// How many cells are searched at once.
const block = 16

type WindowKey = Int where -(1 << 31) - margin <= it <= vacant
type Cells = [u32; width]

// The total at a key is what its cell holds, if it has one, plus what `rest` holds.
pub type Reserve {
  first_key: WindowKey = vacant,    // The key of the first cell.
  cells: Box<Cells>? = none,        // A market whose prices are far apart never needs these.
  rest: Box<SparseLevels>? = none,  // What's outside the window, or too much for a cell.
}

pub fn Reserve.new() -> Reserve { Reserve {} }

// Adds tonnage, or with a negative change takes away some that was added before.
pub inline fn Reserve.adjust(edit self, key: SortKey, change: Int) {
  if not @adjust_cell(key, change) { @adjust_elsewhere(key, change) }
}

// Removes and returns the best level. No key in reserve may be as good as `last_shown`.
pub inline fn Reserve.pop_best(edit self, last_shown: i32) -> Level? {
  var best: Level? = none
  if edit @cells is some(cells) and first_used(cells, last_shown - @first_key) is some(at) {
    best = Level { key: SortKey(@first_key + at), tonnes: cells[at] }
    cells[at] = 0
  }

  if @rest is none { best } else { @pop_best_with_rest(best) }
}

// Keeps the window just behind the ladder's last row.
pub inline fn Reserve.follow(edit self, last_shown: i32) {
  if not 0 <= last_shown - @first_key <= 2 * margin { @move_window(Int(last_shown) - margin) }
}

// Returns false, and changes nothing, if the key has no cell or the result wouldn't fit in it.
inline fn Reserve.adjust_cell(edit self, key: SortKey, change: Int) -> Bool {
  at = key - @first_key
  if not 0 <= at < width { return false }
  edit cells = @cells else return false
  cells[at] = u32.of(cells[at] + change) else return false
  true
}

// Returns the first cell that has tonnage. Those before `from` have to be empty.
inline fn first_used(cells: Cells, from: Int) -> Int? {
  for start in max(from, 0)..width by block {
    at = min(start, width - block)
    used = masks.bitmask_x16(k => cells[at + k] != 0)
    if used != 0 { return at + used.trailing_zeros() }
  }

  none
}

fn Reserve.adjust_elsewhere(edit self, key: SortKey, change: Int) {
  if change > 0 { @add_elsewhere(key, change) } else { @subtract_elsewhere(key, -change) }
}

fn Reserve.add_elsewhere(edit self, key: SortKey, tonnes: Int) {
  if @cells is none and 0 <= key - @first_key < width {
    @cells = Box.of([u32(0); width])
    if @adjust_cell(key, tonnes) { return }
  }

  if @rest is none { @rest = Box.of(SparseLevels()) }
  if edit @rest is some(rest) { rest.add(key, tonnes) }
}

fn Reserve.subtract_elsewhere(edit self, key: SortKey, tonnes: Int) {
  var owed = tonnes
  at = key - @first_key
  if 0 <= at < width and edit @cells is some(cells) { owed -= replace(edit cells[at], 0) }

  edit rest = @rest else panic("only what was added is subtracted")
  rest.subtract(key, owed)
  if rest.is_empty() { @rest = none }
}

// Finishes `pop_best`, given the level that it took from the window.
fn Reserve.pop_best_with_rest(edit self, from_window: Level?) -> Level? {
  best = @pop_rest_up_to(from_window?.key else vacant) else return from_window
  other = from_window else return best
  if other.key == best.key {
    return Level { key: best.key, tonnes: best.tonnes + other.tonnes }
  }

  @adjust(other.key, other.tonnes)
  best
}

fn Reserve.pop_rest_up_to(edit self, limit: Int) -> Level? {
  edit rest = @rest else return none
  best = rest.pop_up_to(limit)
  if rest.is_empty() { @rest = none }
  best
}

// Takes out all that the old window holds or the new one covers, and adds it again.
fn Reserve.move_window(edit self, first_key: WindowKey) {
  var moved = List<Level>()
  if @cells.take() is some(cells) {
    for at, tonnes in cells {
      if tonnes != 0 { moved.push(Level { key: SortKey(@first_key + at), tonnes }) }
    }
  }

  @first_key = first_key
  while @pop_rest_up_to(first_key + width - 1) is some(level) { moved.push(level) }
  for level in reverse moved { @adjust(level.key, level.tonnes) }
}
