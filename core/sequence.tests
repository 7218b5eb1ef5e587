test "a late message doesn't close a gap, and a resend does" {
  var sequence = Sequence()
  expect sequence.admit(1, false) == :apply
  expect sequence.admit(3, false) == :gap
  expect sequence.admit(2, false) == :stale
  expect sequence.admit(4, false) == :still_excluded
  expect sequence.admit(3, true) == :stale
  number: u64 = each(4, 9)
  expect sequence.admit(number, true) == :apply
  expect sequence.admit(number + 1, false) == :apply
}

test "a gap is told apart from the next message while a source is excluded" {
  var sequence = Sequence()
  sequence.exclude()
  expect sequence.admit(1, false) == :still_excluded
  expect sequence.admit(3, false) == :gap_while_excluded
  expect sequence.admit(4, false) == :still_excluded
}

test "a resend's number counts once, until a reset" {
  var sequence = Sequence()
  expect sequence.admit(1, false) == :apply
  number: u64 = each(1, 2, 9)
  expect sequence.admit(number, true) == :apply
  if each(false, true) { sequence.exclude() }
  expect sequence.admit(number, each(false, true)) == :stale
  sequence.reset()
  expect sequence.admit(number, true) == :apply
}

test "a source that doesn't begin at 1 has to resend" {
  var sequence = Sequence()
  expect sequence.admit(each(0, 2, u64.max_value()), false) == :gap
}

test "numbers don't wrap around" {
  var sequence = Sequence()
  expect sequence.admit(u64.max_value(), true) == :apply
  expect sequence.admit(0, false) == :stale
}
