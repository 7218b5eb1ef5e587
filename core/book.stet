// One side of one route: each source's prices, and the ladder that they make together.
//
// A price among the best eight overall is among the best eight of each source that quotes it. So
// the merged ladder is worked out from the sources' ladders alone, and never from their reserves.

import ./ladder { Ladder, Lane, SortKey, depth, vacant }
import ./levels { Levels }
import ./merge { add_matching, merge_keys }

pub type Book {
  pub readonly merged: Ladder = Ladder {},
  reported: Ladder = Ladder {},           // What `merged` was at the last report.
  pub readonly is_touched: Bool = false,  // Whether `merged` has been edited since then.
  sources: List<Levels>,
}

pub fn Book.new(source_count: Size) -> Book {
  Book { sources: List.filled(source_count, Levels()) }
}

pub inline fn Book.add(edit self, source: Size, key: SortKey, tonnes: Int) {
  @sources[source].add(key, tonnes)
  at = @merged.place_of(key) else return
  @is_touched = true

  // If so good a price isn't in the ladder yet, then no other source quotes it.
  if @merged.keys[at] == key { @merged.tonnes[at] += tonnes } else { @merged.open(at, key, tonnes) }
}

// Takes away tonnage that the source added before.
pub inline fn Book.subtract(edit self, source: Size, key: SortKey, tonnes: Int) {
  @sources[source].subtract(key, tonnes)
  at = @merged.place_of(key) else return
  @is_touched = true
  @merged.tonnes[at] -= tonnes
  if @merged.tonnes[at] == 0 { @promote(at) }
}

// Closes a row that has emptied, and fills the last place with the best price that wasn't shown.
// Only that one row is unknown, so this is quicker than merging the sources again.
inline fn Book.promote(edit self, emptied: Lane) {
  var key = vacant, tonnes = 0
  if SortKey.of(@merged.keys[depth - 1]) is some(last_shown) {
    for levels in @sources {
      at = levels.top.place_of(last_shown + 1) else panic("only seven prices are better")
      next = levels.top.keys[at]

      // A better price starts the total again, and an equal one adds to it. This needs no branch.
      tonnes = tonnes * Int(key <= next) + levels.top.tonnes[at] * Int(next <= key)
      key = min(key, next)
    }
  }

  @merged.close(emptied, key, tonnes)
}

// Starts loading a source's ladder into the cache.
pub inline fn Book.prefetch(self, source: Size) { @sources.prefetch(source) }

// Starts loading its reserve, which has to wait for the ladder if that hasn't arrived.
pub inline fn Book.prefetch_reserve(self, source: Size) { @sources[source].prefetch_reserve() }

// Replaces all of a source's prices.
pub fn Book.replace(edit self, source: Size, take levels: Levels) {
  if levels.is_empty() and @sources[source].is_empty() { return }
  @sources[source] = levels
  @is_touched = true
  @merge_sources()
}

// Returns a mask of the rows that aren't what they were at the last call.
pub inline fn Book.report(edit self) -> u32 {
  changed = @merged.rows_unlike(@reported)
  @reported = @merged
  @is_touched = false
  changed
}

simd fn Book.merge_sources(edit self) {
  var keys = [vacant; depth]
  for levels in @sources { keys = merge_keys(keys, levels.top.keys) }

  var merged = Ladder { keys }
  for levels in @sources { add_matching(edit merged, levels.top) }
  @merged = merged
}
