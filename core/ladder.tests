fn full() -> Ladder {
  Ladder { keys: [10, 20, 30, 40, 50, 60, 70, 80], tonnes: [1, 2, 3, 4, 5, 6, 7, 8] }
}

test "a key's place is after all the better ones" {
  expect full().place_of(-5) == 0
  expect full().place_of(30) == 2 and full().place_of(31) == 3
  expect full().place_of(80) == 7 and full().place_of(81) is none
  expect Ladder {}.place_of(vacant - 1) == 0
}

test "opening a place moves the rest down, and drops the last" {
  var ladder = full()
  ladder.open(2, 25, 9)
  expect ladder.keys == [10, 20, 25, 30, 40, 50, 60, 70]
  expect ladder.tonnes == [1, 2, 9, 3, 4, 5, 6, 7]
}

test "closing a place undoes opening it" {
  at = each(0..depth)
  var ladder = full()
  ladder.open(at, 0, 9)
  ladder.close(at, 80, 8)
  expect ladder == full()
}
