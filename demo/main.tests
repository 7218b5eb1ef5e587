import system { FakeStdout }

test "the demo redraws only what each message changed" {
  var stdout = FakeStdout.new()
  _ = with Console = edit stdout { main() }
  expect stdout.out.utf8_lossy().lines() == [
    "Anchor #1 bids for ore",
    "  Tubarao-Qingdao bid 1: 170,000 t at $24.10",
    "Beacon #1 joins that bid",
    "  Tubarao-Qingdao bid 1: 250,000 t at $24.10",
    "Beacon #2 offers for grain",
    "  Santos-Rotterdam offer 1: 60,000 t at $31.75",
    "Anchor #2 raises its bid",
    "  Tubarao-Qingdao bid 1: 170,000 t at $24.25",
    "  Tubarao-Qingdao bid 2: 80,000 t at $24.10",
    "Anchor #2 arrives twice",
    "  ignored, since it's old",
    "Beacon #4 follows a lost message",
    "  excluded (gap), so we ask for a resend",
    "  Tubarao-Qingdao bid 2: empty",
    "  Santos-Rotterdam offer 1: empty",
    "Beacon #5 cuts its offer",
    "  ignored until the resend",
    "Beacon #6 resends everything",
    "  Santos-Rotterdam offer 1: 60,000 t at $31.50",
    "Anchor #3 withdraws its bid",
    "  Tubarao-Qingdao bid 1: empty",
    "Anchor #4 bids until minute 30",
    "  Tubarao-Qingdao bid 1: 170,000 t at $24.10",
    "Minute 30 comes",
    "  Anchor's quote 1 has lapsed",
    "  Tubarao-Qingdao bid 1: empty",
    "Minute 45 comes",
    "  Beacon has fallen silent, so we ask for a resend",
    "  Santos-Rotterdam offer 1: empty",
  ]
}
