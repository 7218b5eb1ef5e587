test "a collection shrinks once three quarters have gone, unless it only had a few" {
  var peak = Peak()
  peak.record(400)
  peak.record(101)
  expect not peak.should_shrink(101, 32) and peak.should_shrink(100, 32)
  expect not peak.should_shrink(0, 400)
}

test "a rebuild starts the count again, and the highest is remembered" {
  peak = Peak(400).restarted(200).restarted(100)
  expect not peak.should_shrink(26, 32) and peak.should_shrink(25, 32)
  expect peak.highest() == 400 and peak.restarted(500).highest() == 500
}
