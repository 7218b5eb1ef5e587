test "the list and the tree act as one reserve, whichever end it's emptied from" {
  count = each(max_near, max_near + 1, 5 * max_near)
  stride = each(1, count - 1, 7)
  var reserve = Reserve()
  for _ in 0..2 {
    for n in 0..count { reserve.add(i32(n * stride % count), 1) }
  }

  kept = each(0, 10, count)
  for key in reverse kept..count { reserve.subtract(i32(key), 2) }
  for key in 0..kept {
    expect reserve.pop_best() == Level { key: i32(key), tonnes: 2 }
  }

  expect reserve.pop_best() is none and reserve.far is none
}
