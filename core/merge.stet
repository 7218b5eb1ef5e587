// Merges ladders with a fixed network of comparisons, which has no branches.

import ./ladder { Keys, Ladder, SortKey, are_in_order, depth, vacant }

// For each mask of lanes, the lanes that it has, lowest first, padded with `depth`.
const lanes_by_mask: List<[u32; depth]> = List.filled_by(1 << depth, mask => lanes_of(mask))

// The keys are in order, none is made up, and any that's left out is worse than them all.
spec fn are_best_of(best: Keys, a: Keys, b: Keys) -> Bool {
  are_in_order(best)
    and best.all(key => key == vacant or a.has(key) or b.has(key))
    and a.all(key => best.has(key) or key > best[depth - 1])
    and b.all(key => best.has(key) or key > best[depth - 1])
}

// Returns the best eight rows of both ladders together, each with the total of their tonnages.
internal inline fn merge_ladders(a: Ladder, b: Ladder) -> Ladder {
  proved require a.is_valid() and b.is_valid()
  claim result.is_valid() and result.last_key() <= min(a.last_key(), b.last_key())
  claim every key: SortKey {
    result.total_at(key)
      == if key <= result.last_key() { a.total_at(key) + b.total_at(key) } else { 0 }
  }

  var merged = Ladder { keys: merge_keys(a.keys, b.keys) }
  prove every k in 0..depth { merged.keys[k] <= a.keys[k] and merged.keys[k] <= b.keys[k] }
  add_matching(edit merged, a)
  add_matching(edit merged, b)

  // A key that's good enough to be shown, but isn't, wasn't in either ladder.
  prove every key: SortKey {
    if key <= merged.last_key() and not merged.keys.has(key) {
      not a.keys.has(key) and not b.keys.has(key)
    }
  }

  // Each row has the total from both.
  prove every k in 0..depth {
    if SortKey.of(merged.keys[k]) is some(key) {
      key <= merged.last_key() and merged.tonnes[k] == a.total_at(key) + b.total_at(key)
    }
  }

  merged
}

// Returns the best eight keys that are in either row, each of them once.
inline fn merge_keys(a: Keys, b: Keys) -> Keys {
  claim if are_in_order(a) and are_in_order(b) { are_best_of(result, a, b) }

  merge_disjoint(a, pack(b, lanes_not_in(b, a)))
}

// Adds to each row of `total` the tonnage that `part` has at the same key.
inline fn add_matching(edit total: Ladder, part: Ladder) {
  claim total.keys == old total.keys
  claim if are_in_order(part.keys) {
    every k in 0..depth {
      every j in 0..depth {
        if total.keys[k] == part.keys[j] and part.keys[j] != vacant {
          total.tonnes[k] == (old total.tonnes)[k] + part.tonnes[j]
        }
      }
    }
  }

  claim every k in 0..depth {
    part.keys.has(total.keys[k]) or total.tonnes[k] == (old total.tonnes)[k]
  }

  claim if part.is_valid() {
    every k in 0..depth {
      total.tonnes[k]
        == (old total.tonnes)[k]
          + if SortKey.of(total.keys[k]) is some(key) { part.total_at(key) } else { 0 }
    }
  }

  var matched = [0; depth]
  for j in 0..depth {
    // A key is in `part` only once, and vacant rows hold 0, so `|` selects the one that matches.
    for k in 0..depth {
      matched[k] |= if total.keys[k] == part.keys[j] { part.tonnes[j] } else { 0 }
    }
  }

  for k in 0..depth { total.tonnes[k] += matched[k] }
}

// Merges two rows that have no key in common.
inline fn merge_disjoint(a: Keys, b: Keys) -> Keys {
  claim if are_in_order(a) and are_in_order(b) and a.all(key => key == vacant or not b.has(key)) {
    are_best_of(result, a, b)
  }

  // Pairing the best of one row with the worst of the other keeps the best eight of the sixteen.
  // Those rise and then fall, so the three stages of a bitonic merge are enough to sort them.
  var best = [vacant; depth]
  for k in 0..depth { best[k] = b[depth - 1 - k] }
  for k in 0..depth { best[k] = min(a[k], best[k]) }
  exchange(exchange(exchange(best, 4), 2), 1)
}

// One stage of the network. It compares lanes `distance` apart, and puts the lower key first.
inline fn exchange(keys: Keys, distance: Int) -> Keys {
  require 0 < distance < depth

  var other = [vacant; depth]
  for k in 0..depth { other[k] = keys[k ^ distance] }
  for k in 0..depth {
    other[k] = if (k & distance) == 0 { min(keys[k], other[k]) } else { max(keys[k], other[k]) }
  }

  other
}

// Returns a mask with a bit for each of the keys that isn't in `others`.
inline fn lanes_not_in(keys: Keys, others: Keys) -> u32 {
  claim result < 1 << depth
  claim every k in 0..depth { has_bit(result, k) == not others.has(keys[k]) }

  var matches = [u32(0); depth], mask: u32 = 0
  for j in 0..depth {
    invariant every k in 0..depth { (matches[k] != 0) == others[..j].has(keys[k]) }

    for k in 0..depth {
      matches[k] |= if keys[k] == others[j] { 0xffff_ffff } else { 0 }
    }
  }

  for k in 0..depth {
    mask |= if matches[k] == 0 { u32(1) << k } else { 0 }
  }

  mask
}

// Returns the keys that the mask picks, moved together by one shuffle.
inline fn pack(keys: Keys, mask: u32) -> Keys {
  require mask < 1 << depth
  claim if are_in_order(keys) { are_in_order(result) }
  claim result.all(
    key => key == vacant or any k in 0..depth { has_bit(mask, k) and keys[k] == key }
  )
  claim every k in 0..depth {
    if has_bit(mask, k) { result.has(keys[k]) }
  }

  lanes = lanes_by_mask[mask]
  prove lists_lanes(lanes, mask)
  var packed = [vacant; depth]
  for k in 0..depth { packed[k] = keys[Int(lanes[k] % depth)] }
  for k in 0..depth {
    packed[k] = if lanes[k] == depth { vacant } else { packed[k] }
  }

  packed
}

spec fn lists_lanes(lanes: [u32; depth], mask: u32) -> Bool {
  (every k in 1..depth { lanes[k - 1] < lanes[k] or lanes[k] == depth })
    and lanes.all(lane => lane == depth or (lane < depth and has_bit(mask, lane)))
    and every k in 0..depth {
      if has_bit(mask, k) { lanes.has(u32(k)) }
    }
}

fn lanes_of(mask: Int) -> [u32; depth] {
  var lanes = [u32(depth); depth], count = 0
  for lane in 0..depth {
    if ((mask >> lane) & 1) == 1 {
      lanes[count] = u32(lane)
      count += 1
    }
  }

  lanes
}
