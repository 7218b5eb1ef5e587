// Examples belong in tests/. This one is here because `receive_all` is only compared with its plain
// version on the calls that its own module's tests make.

import ../tests/helpers { bid_a, bid_b, bid_c, pairs }

test "a batch accepts one snapshot with the latest number" {
  numbered: List<(u64, Event)> = [
    (1, :quote(bid_a)),
    (3, :quote(bid_b)),
    (3, :resend([bid_a, bid_b])),
    (3, :resend([bid_a, bid_b])),
    (4, :quote(bid_c)),
    (5, :withdrawal(2)),
  ]

  var desk = Desk(1, 2)
  outcomes =
    desk.receive_all(numbered.map(((number, event)) => Message { source: 0, number, event }))
  expect outcomes == [:applied, :excluded(:gap), :applied, :stale, :applied, :applied]
  expect pairs(desk, :bid) == [(2400, 70_000), (2390, 30_000)]
}
