test "the list and the tree act as one, whichever end it's emptied from" {
  count = each(max_near, max_near + 1, 5 * max_near)
  stride = each(1, count - 1, 7)
  var levels = SparseLevels()
  for _ in 0..2 {
    for n in 0..count { levels.add(i32(n * stride % count), 1) }
  }

  kept = each(0, 10, count)
  for key in reverse kept..count { levels.subtract(i32(key), 2) }
  for key in 0..kept {
    expect levels.pop_up_to(key - 1) is none
    expect levels.pop_up_to(key) == Level { key: i32(key), tonnes: 2 }
  }

  expect levels.pop_up_to(count) is none and levels.is_empty()
}
