// Tonnage by price, for prices that are any distance apart.
//
// There are usually few of them, and most of their traffic is at the best end. So the best are in
// flat lists, and only the rest go in a tree, which keeps a very deep market from being slow.

import sorted { SortedMap }
import ./ladder { SortKey }
import ./peak { Peak }

const max_near = 256

// This many levels take a few hundred bytes, which aren't worth giving back.
const few_levels = 32

pub data Level { key: SortKey, tonnes: Int }

pub type SparseLevels {
  keys: List<SortKey> = [],  // The best is last, where it's cheapest to add and remove.
  totals: List<Int> = [],    // The tonnage at each of those keys.
  far: Box<SortedMap<SortKey, Int>>? = none,
  peak: Peak = Peak(),
}
  claim @keys.size == @totals.size and @totals.all(total => total > 0)
  claim every j in 0..@keys.size {
    every i in 0..j { @keys[i] > @keys[j] }
  }
  claim if @far is some(far) { far.is_valid() and far.size > 0 }
  // The keys in the lists are all better than those in `far`.
  claim every key: SortKey {
    if @far_entry(key) is some(total) { total > 0 and (@keys.is_empty() or key > @keys[0]) }
  }

pub spec fn SparseLevels.total_at(self, key: SortKey) -> Int {
  claim result >= 0

  listed_total(@keys, @totals, key) + (@far_entry(key) else 0)
}

spec fn SparseLevels.far_entry(self, key: SortKey) -> Int? {
  if @far is some(far) { far.get(key) } else { none }
}

spec fn listed_total(keys: [SortKey], totals: [Int], key: SortKey) -> Int {
  if keys.find(key) is some(at) and at < totals.size { totals[at] } else { 0 }
}

pub fn SparseLevels.new() -> SparseLevels {
  claim every key: SortKey { result.total_at(key) == 0 }

  SparseLevels {}
}

pub fn SparseLevels.is_empty(self) -> Bool {
  claim if result {
    every key: SortKey { @total_at(key) == 0 }
  }

  @keys.is_empty() and @far is none
}

internal simd fn SparseLevels.add(edit self, key: SortKey, tonnes: Int) {
  proved require tonnes > 0
  claim every other: SortKey {
    @total_at(other) == (old self).total_at(other) + if other == key { tonnes } else { 0 }
  }

  if @is_past_lists(key) and edit @far is some(far) {
    far.get_or_insert(key, 0) += tonnes
    return
  }

  at = @count_worse(key)
  if @keys.get(at) == key {
    @totals[at] += tonnes
  } else {
    @keys.insert(at, key)
    @totals.insert(at, tonnes)
    if @keys.size > max_near { @spill() }
  }
}

// Takes away tonnage that was added before.
internal simd fn SparseLevels.subtract(edit self, key: SortKey, tonnes: Int) {
  proved require 0 < tonnes <= @total_at(key)
  claim every other: SortKey {
    @total_at(other) == (old self).total_at(other) - if other == key { tonnes } else { 0 }
  }

  if @is_past_lists(key) { @subtract_far(key, tonnes) } else { @subtract_near(key, tonnes) }
  @trim()
}

// Removes and returns the best level, unless its key comes after `limit`.
pub fn SparseLevels.pop_up_to(edit self, limit: Int) -> Level? {
  claim if result is some(best) {
    best.key <= limit and best.tonnes == (old self).total_at(best.key) and best.tonnes > 0
  }

  claim every key: SortKey {
    @total_at(key) == if result?.key == key { 0 } else { (old self).total_at(key) }
  }

  claim every key: SortKey {
    if key <= (result?.key else limit) { @total_at(key) == 0 }
  }

  if @keys.is_empty() and @far is not none { @refill() }
  if (try @keys.last()) > limit { return none }
  best = Level { key: try @keys.pop(), tonnes: try @totals.pop() }
  @trim()
  best
}

// Gives back memory if most of the levels have gone.
inline fn SparseLevels.trim(edit self) {
  claim every key: SortKey { @total_at(key) == (old self).total_at(key) }

  size = @keys.size + (@far?.size else 0)
  @peak.record(size)
  if @peak.should_shrink(size, few_levels) {
    self = copy self  // A copy has no spare room.
    @peak = @peak.restarted(size)
  }
}

inline fn SparseLevels.is_past_lists(self, key: SortKey) -> Bool {
  @keys.is_empty() or key > @keys[0]
}

// Counting reads the whole list, but unlike a search, its loads don't wait for one another.
inline fn SparseLevels.count_worse(self, key: SortKey) -> Size {
  claim result <= @keys.size
  claim every at in 0..@keys.size { (@keys[at] > key) == (at < result) }

  @keys.count(other => other > key)
}

inline fn SparseLevels.subtract_near(edit self, key: SortKey, tonnes: Int) {
  proved require 0 < tonnes <= @total_at(key) and not @is_past_lists(key)
  claim every other: SortKey {
    @total_at(other) == (old self).total_at(other) - if other == key { tonnes } else { 0 }
  }

  at = @count_worse(key)
  @totals[at] -= tonnes
  if @totals[at] == 0 {
    @keys.remove(at)
    @totals.remove(at)
  }
}

fn SparseLevels.subtract_far(edit self, key: SortKey, tonnes: Int) {
  proved require 0 < tonnes <= @total_at(key) and @is_past_lists(key)
  claim every other: SortKey {
    @total_at(other) == (old self).total_at(other) - if other == key { tonnes } else { 0 }
  }

  edit far = @far else panic("only what was added is subtracted")
  edit left = far.get(key) else panic("only what was added is subtracted")
  left -= tonnes
  if left == 0 { _ = far.remove(key) }
  if far.is_empty() { @far = none }
}

// Moves the worse half of the lists to the tree.
fn SparseLevels.spill(edit self) {
  proved require @keys.size > max_near
  claim every key: SortKey { @total_at(key) == (old self).total_at(key) }

  var far = @far.take() else Box.of(SortedMap<SortKey, Int>.new())
  for at in 0..max_near / 2 {
    invariant far.is_valid() and (at == 0 or far.size > 0)
    invariant every key: SortKey {
      far.get(key)
        == if @keys.find(key) is some(i) and i < at {
          @totals[i]
        } else {
          (old self).far_entry(key)
        }
    }

    _ = far.put(@keys[at], @totals[at])
  }

  @keys.remove_range(0, max_near / 2)
  @totals.remove_range(0, max_near / 2)
  @far = far
}

// Moves the best of the tree to the lists, which have to be empty.
fn SparseLevels.refill(edit self) {
  proved require @keys.is_empty()
  claim @far is none or not @keys.is_empty()
  claim every key: SortKey { @total_at(key) == (old self).total_at(key) }

  edit far = @far else return
  while @keys.size < max_near / 2 and far.pop_first() is some(entry) {
    @keys.push(entry.key)
    @totals.push(entry.value)
  }

  @keys.reverse()
  @totals.reverse()
  if far.is_empty() { @far = none }
}
