import random

fn Book.add(edit self, key: SortKey, tonnes: Int) {
  @adjust(key, tonnes, _ => {})
}

fn Book.subtract(edit self, key: SortKey, tonnes: Int) {
  @adjust(key, -tonnes, _ => {})
}

// Brings in one source's quotes, as a resend does.
fn Book.resend(edit self, quotes: [(SortKey, Int)]) {
  var staged = Ladder {}
  for (key, tonnes) in quotes { @stage(edit staged, key, tonnes) }
  @merge(staged)
}

test "sources that quote one price share a row" {
  var book = Book()
  book.add(20, 1)
  book.resend([(20, 2), (10, 4)])
  expect book.top.keys[..3] == [10, 20, vacant] and book.top.tonnes[..3] == [4, 3, 0]

  book.subtract(20, 2)
  expect book.top.keys[..3] == [10, 20, vacant] and book.top.tonnes[..3] == [4, 1, 0]
}

test "a promoted price has the tonnage of every source" {
  var book = Book()
  for key in 1..=9 { book.add(i32(key), 10) }
  book.resend([(9, 5), (12, 7)])
  book.subtract(4, 10)
  expect book.top.keys == [1, 2, 3, 5, 6, 7, 8, 9] and book.top.tonnes[7] == 15
}

type Step { source: Int where 0 <= it < 3, key: Int where 0 <= it < 24 }

test "row-by-row updates agree with merging all the sources again" (steps: List<Step>) {
  var book = Book(), live = List<Step>()
  for step in steps {
    if live.find(step) is some(at) {
      live.remove(at)
      book.subtract(i32(step.key), step.source + 1)
    } else {
      live.push(step)
      book.add(i32(step.key), step.source + 1)
    }

    var merged_again = Book()
    for source in 0..3 {
      quotes = live.filter(quote => quote.source == source)
      merged_again.resend(quotes.map(quote => (SortKey(quote.key), source + 1)))
    }

    expect book.top == merged_again.top
  }
}

test "a price that's pushed into reserve comes back with its tonnage" {
  var book = Book()
  for key in 1..=8 { book.add(i32(key), 100 * key) }
  book.add(0, 1)
  book.add(8, 5)
  expect book.top.keys == [0, 1, 2, 3, 4, 5, 6, 7]

  book.subtract(3, 300)
  expect book.top.keys == [0, 1, 2, 4, 5, 6, 7, 8]
  expect book.top.tonnes[7] == 805
}

test "every price surfaces in order, however deep the reserve was" (seed: u32) {
  var rng = random.new(seed), book = Book(), added = List<(SortKey, Int)>()
  prices = 1 + rng.below(600)
  for _ in 0..rng.below(900) {
    if rng.below(100) == 0 {
      quotes = List.filled_by(rng.below(30), _ => (SortKey(rng.below(prices)), 1 + rng.below(3)))
      book.resend(quotes)
      added.extend(quotes)
    } else if added.is_empty() or rng.below(4) > 0 {
      key = SortKey(rng.below(prices))
      tonnes = 1 + rng.below(3)
      book.add(key, tonnes)
      added.push((key, tonnes))
    } else {
      (key, tonnes) = added.swap_remove(rng.below(added.size))
      book.subtract(key, tonnes)
    }
  }

  added.sort()
  for group in added.chunks_by(entry => entry.0) {
    expect book.top.keys[0] == group[0].0
    expect book.top.tonnes[0] == group.sum(entry => entry.1)
    for (key, tonnes) in group { book.subtract(key, tonnes) }
  }

  expect book.top == Ladder {}
}
