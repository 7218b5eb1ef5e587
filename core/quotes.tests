import random
import ./ladder { SortKey }

fn Quotes.placements(self) -> List<(Int, Int, Int)> {
  var found = List<(Int, Int, Int)>(), walk = @walk()
  while @next(edit walk) is some((_, placed)) {
    found.push((placed.book, placed.key, placed.tonnes))
  }

  found.sorted()
}

// Returns the largest or smallest number that fits in a field of a narrow slot, or the next one.
fn near_edge(edit rng: random.Rng, edges: [Int], one_in: Int) -> Int {
  if rng.below(one_in) == 0 { edges[rng.below(edges.size)] } else { rng.below(1000) }
}

test "quotes act as a Map does, as they grow and widen, whatever the ids are like" (seed: u32) {
  var rng = random.new(seed), quotes = Quotes(rng.below(50)), model = Map<u64, Placement>()
  stride: u64 = [u64(1), 1, 1 << 15, 1 << 19, 1 << 50, u64.max_value(), rng.next()][rng.below(7)]
  ids = [5, 100, 700][rng.below(3)]
  one_in = [3, 1000, 1_000_000][rng.below(3)]
  for _ in 0..rng.below(2000) {
    id = u64(rng.below(ids)) *% stride
    if rng.below(4) == 0 {
      expect quotes.remove(id) == model.swap_remove(id)
      continue
    }

    keys = [(1 << 17) - 1, 1 << 17, -(1 << 17), -(1 << 17) - 1, 0x7fff_fffe, -0x7fff_fffe]
    placed = Placement {
      book: near_edge(edit rng, [4095, 4096, 32_767, 32_768, 1 << 40], one_in),
      key: SortKey(near_edge(edit rng, keys, one_in)),
      tonnes: u32(near_edge(edit rng, [(1 << 20) - 1, 1 << 20, (1 << 32) - 1], one_in)),
    }

    expect quotes.put(id, placed) == model.put(id, placed)
  }

  expect quotes.placements()
    == model.map((_, placed) => (Int(placed.book), Int(placed.key), Int(placed.tonnes))).sorted()
}

test "ordinary quotes stay narrow, wherever their ids start" {
  first: u64 = each(u64(0), 1 << 40, u64.max_value() - 5)
  var quotes = Quotes()
  for n in 0..500 {
    placed = Placement { book: 1199, key: -9000, tonnes: 400_000 }
    expect quotes.put(first +% u64(1000 * n), placed) is none
  }

  expect quotes is :narrow(_)
}

test "a few large quotes leave the table narrow, and many widen it" {
  var quotes = Quotes()
  for id in u64(0)..1000 { _ = quotes.put(id, Placement { book: 0, key: 0, tonnes: 1 }) }
  large = Placement { book: 0, key: 1 << 30, tonnes: 1 }
  for id in u64(0)..10 { _ = quotes.put(id, large) }
  expect quotes is :narrow(_)
  for id in u64(0)..200 { _ = quotes.put(id, large) }
  expect quotes is :wide(_) and quotes.remove(0) == large
}
