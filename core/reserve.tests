import random

test "a total that's too large for a cell stays exact" {
  var reserve = Reserve()
  reserve.follow(0)
  for _ in 0..3 { reserve.adjust(5, 3_000_000_000, 0) }
  reserve.adjust(5, 7, 0)
  reserve.adjust(6, 1, 0)
  taken = each(0, 7, 3_000_000_007, 4_000_000_000)
  reserve.adjust(5, -taken, 0)
  expect reserve.pop_best(0) == Level { key: 5, tonnes: 9_000_000_007 - taken }
  expect reserve.pop_best(5) == Level { key: 6, tonnes: 1 }
  expect reserve.pop_best(6) is none
}

test "a price is found in any cell, and just outside the window" {
  var reserve = Reserve()
  reserve.follow(0)
  key = SortKey(each(1..=width))
  reserve.adjust(key, 3, 0)
  expect (reserve.rest is none) == (key < width - margin)
  expect reserve.pop_best(0) == Level { key, tonnes: 3 } and reserve.pop_best(key) is none
}

test "prices that the window comes to cover move into it" {
  var reserve = Reserve()
  reserve.follow(0)
  reserve.adjust(1000, 3, 0)
  expect reserve.cells is none
  reserve.follow_now(990)
  expect reserve.rest is none and reserve.pop_best(990) == Level { key: 1000, tonnes: 3 }
}

test "a window that has just moved waits, and then moves for the edits that miss it" {
  var reserve = Reserve()
  reserve.follow(0)
  reserve.adjust(100, 3, 0)
  for _ in 1..patience { reserve.adjust(-999, 1, -1000) }
  expect reserve.first_key == -margin

  reserve.adjust(-999, 1, -1000)
  expect reserve.first_key == -1000 - margin
  expect reserve.pop_best(-1000) == Level { key: -999, tonnes: patience }
  expect reserve.pop_best(-999) == Level { key: 100, tonnes: 3 }
}

test "levels come out in order with their totals, wherever the window goes" (seed: u32) {
  var rng = random.new(seed), reserve = Reserve(), added = List<Level>()
  spread = [10, 150, 600][rng.below(3)]
  lowest = [-0x7fff_ffff, -100, vacant - 1 - spread][rng.below(3)]
  var last_shown = vacant
  for _ in 0..rng.below(600) {
    match rng.below(10) {
      0 => {
        last_shown = i32(lowest + rng.below(spread))
        if rng.below(2) == 0 { reserve.follow(last_shown) } else { reserve.follow_now(last_shown) }
      }
      1 => {
        best = added.map(level => level.key).min() else continue
        total = added.filter(level => level.key == best).sum(level => level.tonnes)
        expect reserve.pop_best(best - 1) == Level { key: best, tonnes: total }
        added.retain(level => level.key != best)
      }
      2..=4 if not added.is_empty() => {
        level = added.swap_remove(rng.below(added.size))
        reserve.adjust(level.key, -level.tonnes, last_shown)
      }
      else => {
        tonnes = [1, 2, 1 << 31, (1 << 32) - 1, 1 << 40][rng.below(5)]
        level = Level { key: SortKey(lowest + 1 + rng.below(spread)), tonnes }
        reserve.adjust(level.key, level.tonnes, last_shown)
        added.push(level)
      }
    }
  }

  for level in added { reserve.adjust(level.key, -level.tonnes, last_shown) }
  expect reserve.pop_best(i32(lowest)) is none and reserve.rest is none
}
