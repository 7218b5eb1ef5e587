// Tonnage by price, for prices that are any distance apart.
//
// There are usually few of them, and most of their traffic is at the best end. So the best are in
// one flat list, and only the rest go in a tree, which keeps a very deep market from being slow.

import sorted { SortedMap }
import ./ladder { SortKey }

const max_near = 64

pub data Level { key: SortKey, tonnes: Int }

// Every key in `near` is better than every key in `far`.
pub type SparseLevels {
  near: List<Level> = [],  // The best is last, where it's cheapest to add and remove.
  far: Box<SortedMap<SortKey, Int>>? = none,  // This is never an empty map.
}

pub fn SparseLevels.new() -> SparseLevels { SparseLevels {} }

pub fn SparseLevels.add(edit self, key: SortKey, tonnes: Int) {
  at = @count_worse(key)
  if at < @near.size and @near[at].key == key {
    @near[at].tonnes += tonnes
  } else if at == 0 and edit @far is some(far) {
    far.get_or_insert(key, 0) += tonnes
  } else {
    @near.insert(at, Level { key, tonnes })
    if @near.size > max_near { @spill() }
  }
}

// Takes away tonnage that was added before.
pub fn SparseLevels.subtract(edit self, key: SortKey, tonnes: Int) {
  at = @count_worse(key)
  if at < @near.size and @near[at].key == key {
    @near[at].tonnes -= tonnes
    if @near[at].tonnes == 0 { @near.remove(at) }
  } else {
    @subtract_far(key, tonnes)
  }
}

pub fn SparseLevels.is_empty(self) -> Bool { @near.is_empty() and @far is none }

// Removes and returns the best level, unless its key comes after `limit`.
pub fn SparseLevels.pop_up_to(edit self, limit: Int) -> Level? {
  if @near.is_empty() and @far is not none { @refill() }
  best = try @near.last()
  if best.key <= limit { @near.pop() } else { none }
}

// Counting reads the whole list, but unlike a search, its loads don't wait for one another.
inline fn SparseLevels.count_worse(self, key: SortKey) -> Size {
  @near.count(level => level.key > key)
}

fn SparseLevels.subtract_far(edit self, key: SortKey, tonnes: Int) {
  edit far = @far else panic("only what was added is subtracted")
  edit left = far.get(key) else panic("only what was added is subtracted")
  left -= tonnes
  if left == 0 { _ = far.remove(key) }
  if far.is_empty() { @far = none }
}

// Moves the worse half of the list to the tree.
fn SparseLevels.spill(edit self) {
  var far = @far.take() else Box.of(SortedMap<SortKey, Int>.new())
  for level in @near[..max_near / 2] { _ = far.put(level.key, level.tonnes) }
  @near.remove_range(0, max_near / 2)
  @far = far
}

// Moves the best of the tree to the list, which has to be empty.
fn SparseLevels.refill(edit self) {
  edit far = @far else return
  while @near.size < max_near / 2 and far.pop_first() is some(entry) {
    @near.push(Level { key: entry.key, tonnes: entry.value })
  }

  @near.reverse()
  if far.is_empty() { @far = none }
}
