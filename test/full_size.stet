// Plays two million messages over hundreds of routes, and over one very deep route. The benchmark
// panics if a ladder ends up unlike the top of a plain sort.

import ../bench/main as bench { Market }

fn main() {
  bench.measure(Market { routes: 500, sources: 6, quotes: 25, prices: 60 })
  bench.measure(Market { routes: 1, sources: 2, quotes: 5000, prices: 1_000_000 })
}
