import random

test "a price that's pushed into reserve comes back with its tonnage" {
  var levels = Levels()
  for key in 1..=8 { levels.add(i32(key), 100 * key) }
  levels.add(0, 1)
  levels.add(8, 5)
  expect levels.top.keys == [0, 1, 2, 3, 4, 5, 6, 7]

  levels.subtract(3, 300)
  expect levels.top.keys == [0, 1, 2, 4, 5, 6, 7, 8]
  expect levels.top.tonnes[7] == 805
}

test "every price surfaces in order, however deep the reserve was" (seed: u32) {
  var rng = random.new(seed), levels = Levels(), added = List<(SortKey, Int)>()
  prices = 1 + rng.below(600)
  for _ in 0..rng.below(900) {
    if added.is_empty() or rng.below(4) > 0 {
      key = SortKey(rng.below(prices))
      tonnes = 1 + rng.below(3)
      levels.add(key, tonnes)
      added.push((key, tonnes))
    } else {
      (key, tonnes) = added.swap_remove(rng.below(added.size))
      levels.subtract(key, tonnes)
    }
  }

  added.sort()
  for group in added.chunks_by(entry => entry.0) {
    expect levels.top.keys[0] == group[0].0
    expect levels.top.tonnes[0] == group.sum(entry => entry.1)
    for (key, tonnes) in group { levels.subtract(key, tonnes) }
  }

  expect levels.is_empty() and levels.top == Ladder {}
}
