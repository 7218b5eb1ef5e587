test "a late message doesn't close a gap, and a resend does" {
  var sequence = Sequence()
  expect sequence.admit(1, false) == :apply
  expect sequence.admit(3, false) == :gap
  expect sequence.admit(2, false) == :stale
  expect sequence.admit(4, false) == :still_excluded
  expect sequence.admit(4, true) == :stale
  expect sequence.admit(9, true) == :apply
  expect sequence.admit(10, false) == :apply
}

test "a source that doesn't begin at 1 has to resend" {
  var sequence = Sequence()
  expect sequence.admit(each(0, 2, u64.max_value()), false) == :gap
}

test "numbers don't wrap around" {
  var sequence = Sequence()
  expect sequence.admit(u64.max_value(), true) == :apply
  expect sequence.admit(0, false) == :stale
}
