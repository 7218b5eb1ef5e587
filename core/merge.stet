// Merges ladders with a fixed network of comparisons, which has no branches.

import ./ladder { Keys, Ladder, are_in_order, depth, vacant }

// For each mask of lanes, the lanes that it has, lowest first, padded with `depth`.
const lanes_by_mask: List<[u32; depth]> = List.filled_by(1 << depth, mask => lanes_of(mask))

// The keys are in order, none is made up, and any that's left out is worse than them all.
spec fn are_best_of(best: Keys, a: Keys, b: Keys) -> Bool {
  are_in_order(best)
    and best.all(key => key == vacant or a.has(key) or b.has(key))
    and a.all(key => best.has(key) or key > best[depth - 1])
    and b.all(key => best.has(key) or key > best[depth - 1])
}

// Returns the best eight keys that are in either row, each of them once.
pub inline fn merge_keys(a: Keys, b: Keys) -> Keys {
  tested claim if are_in_order(a) and are_in_order(b) { are_best_of(result, a, b) }

  fresh = without(b, a)

  // Pairing the best of one row with the worst of the other keeps the best eight of the sixteen.
  // Those rise and then fall, so the three stages of a bitonic merge are enough to sort them.
  var best = [vacant; depth]
  for k in 0..depth { best[k] = fresh[depth - 1 - k] }
  for k in 0..depth { best[k] = min(a[k], best[k]) }
  exchange(exchange(exchange(best, 4), 2), 1)
}

// Adds to each row of `total` the tonnage that `part` has at the same key.
pub inline fn add_matching(edit total: Ladder, part: Ladder) {
  var matched = [0; depth]
  for j in 0..depth {
    // A key is in `part` only once, and vacant rows hold 0, so `|` selects the one that matches.
    for k in 0..depth {
      matched[k] |= if total.keys[k] == part.keys[j] { part.tonnes[j] } else { 0 }
    }
  }

  for k in 0..depth { total.tonnes[k] += matched[k] }
}

// One stage of the network. It compares lanes `distance` apart, and puts the lower key first.
inline fn exchange(keys: Keys, distance: Int) -> Keys {
  require 0 < distance < depth

  var other = [vacant; depth]
  for k in 0..depth { other[k] = keys[k ^ distance] }
  for k in 0..depth {
    other[k] = if (k & distance) == 0 { min(keys[k], other[k]) } else { max(keys[k], other[k]) }
  }

  other
}

// Returns the keys that aren't in `unwanted`, moved together to close the gaps.
inline fn without(keys: Keys, unwanted: Keys) -> Keys {
  var matches = [u32(0); depth], kept: u32 = 0
  for j in 0..depth {
    for k in 0..depth {
      matches[k] |= if keys[k] == unwanted[j] { 0xffff_ffff } else { 0 }
    }
  }

  for k in 0..depth {
    kept |= if matches[k] == 0 { u32(1) << k } else { 0 }
  }

  lanes = lanes_by_mask[kept]
  var packed = [vacant; depth]
  for k in 0..depth { packed[k] = keys[Int(lanes[k] % depth)] }
  for k in 0..depth {
    packed[k] = if lanes[k] == depth { vacant } else { packed[k] }
  }

  packed
}

fn lanes_of(mask: Int) -> [u32; depth] {
  var lanes = [u32(depth); depth], count = 0
  for lane in 0..depth {
    if ((mask >> lane) & 1) == 1 {
      lanes[count] = u32(lane)
      count += 1
    }
  }

  lanes
}
