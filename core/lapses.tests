const ids: [u64; 4] = [0, 1, 1 << 63, u64.max_value()]

test "the first lapse is the least of a plain Map's" (steps: List<(u8, Int?)>) {
  var lapses = Lapses(), model = Map<u64, Int>()
  for (choice, until) in steps {
    chosen = ids[choice % 4]
    if until is some(time) {
      lapses.put(chosen, time)
      model[chosen] = time
    } else {
      lapses.remove(chosen)
      model.swap_remove(chosen)
    }

    all = model.map((id, time) => Lapse { time, id })
    expect lapses.first() == all.min_by(lapse => (lapse.time, lapse.id))
    expect lapses.is_empty() == model.is_empty()
  }
}

test "extending a quote leaves nothing behind" {
  var lapses = Lapses()
  for time in 0..1000 { lapses.put(u64(time % 3), time) }
  expect lapses.index is some(index) and index.by_id.size == 3 and index.by_time.size == 3
}
