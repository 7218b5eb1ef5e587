// One side of one route: each source's prices, and the ladder that they make together.
//
// A price among the best eight overall is among the best eight of each source that quotes it. So
// the merged ladder is worked out from the sources' ladders alone, and never from their reserves.

import ./ladder { Ladder, SortKey, depth, vacant }
import ./levels { Levels }
import ./merge { add_matching, merge_keys }

pub type Book { pub readonly merged: Ladder, sources: List<Levels> }

pub fn Book.new(source_count: Size) -> Book {
  Book { merged: Ladder {}, sources: List.filled(source_count, Levels()) }
}

pub inline fn Book.add(edit self, source: Size, key: SortKey, tonnes: Int) {
  @sources[source].add(key, tonnes)
  at = @merged.place_of(key) else return

  // If so good a price isn't in the ladder yet, then no other source quotes it.
  if @merged.keys[at] == key { @merged.tonnes[at] += tonnes } else { @merged.open(at, key, tonnes) }
}

// Takes away tonnage that the source added before.
pub inline fn Book.subtract(edit self, source: Size, key: SortKey, tonnes: Int) {
  @sources[source].subtract(key, tonnes)
  at = @merged.place_of(key) else return
  @merged.tonnes[at] -= tonnes
  if @merged.tonnes[at] == 0 { @merge_sources() }
}

// Drops all of a source's prices. Returns false if it had none.
pub fn Book.clear(edit self, source: Size) -> Bool {
  if @sources[source].is_empty() { return false }
  @sources[source] = Levels()
  @merge_sources()
  true
}

simd fn Book.merge_sources(edit self) {
  var keys = [vacant; depth]
  for levels in @sources { keys = merge_keys(keys, levels.top.keys) }

  var merged = Ladder { keys }
  for levels in @sources { add_matching(edit merged, levels.top) }
  @merged = merged
}
