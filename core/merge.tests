fn padded(keys: [i32]) -> Keys {
  var row = [vacant; depth]
  for k, key in keys.first_items(depth) { row[k] = key }
  row
}

// Returns the best eight different keys, by a plain sort.
fn best_of(keys: [i32]) -> Keys {
  var sorted = keys.sorted()
  sorted.dedup()
  padded(sorted)
}

test "a key that both rows have takes one place" {
  merged = merge_keys([1, 3, 5, 7, 9, 11, 13, 15], padded([-2, 3, 4, 5, 15]))
  expect merged == [-2, 1, 3, 4, 5, 7, 9, 11]
}

test "the network agrees with a sort however two rows share up to nine keys" {
  count = each(0..=9)
  for sharing in 0..3.pow(count) {
    var a = List<i32>(), b = List<i32>(), digits = sharing
    for key in 0..count {
      if digits % 3 != 0 { a.push(i32(key)) }
      if digits % 3 != 1 { b.push(i32(key)) }
      digits /= 3
    }

    expect merge_keys(padded(a), padded(b)) == best_of(a + b)
  }
}

test "the network agrees with a sort on any keys" (a: List<i32>, b: List<i32>) {
  expect merge_keys(best_of(a), best_of(b)) == best_of(a + b)
}

test "tonnage is added only where the keys match" {
  var total = Ladder { keys: padded([1, 2, 3]), tonnes: [10, 0, 1 << 40, 0, 0, 0, 0, 0] }
  add_matching(edit total, Ladder {
    keys: padded([2, 3, 4]),
    tonnes: [5, 1 << 40, 7, 0, 0, 0, 0, 0],
  })

  expect total.tonnes == [10, 5, 1 << 41, 0, 0, 0, 0, 0]
}
