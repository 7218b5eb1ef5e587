test "sources that quote one price share a row" {
  var book = Book(3)
  book.add(0, 20, 1)
  book.add(1, 20, 2)
  book.add(2, 10, 4)
  expect book.merged.keys[..3] == [10, 20, vacant] and book.merged.tonnes[..3] == [4, 3, 0]

  book.replace(1, Levels())
  expect book.merged.keys[..3] == [10, 20, vacant] and book.merged.tonnes[..3] == [4, 1, 0]
}

test "a promoted price has the tonnage of every source, even from a reserve" {
  var book = Book(2)
  for key in 1..=9 { book.add(0, i32(key), 10) }
  book.add(1, 9, 5)
  book.add(1, 12, 7)
  book.subtract(0, 4, 10)
  expect book.merged.keys == [1, 2, 3, 5, 6, 7, 8, 9] and book.merged.tonnes[7] == 15
}

type Step { source: Int where 0 <= it < 3, key: Int where 0 <= it < 24 }

test "row-by-row updates agree with merging all the sources again" (steps: List<Step>) {
  var book = Book(3), live = List<Step>()
  for step in steps {
    if live.find(step) is some(at) {
      live.remove(at)
      book.subtract(step.source, i32(step.key), step.source + 1)
    } else {
      live.push(step)
      book.add(step.source, i32(step.key), step.source + 1)
    }

    var merged_again = copy book
    merged_again.merge_sources()
    expect book.merged == merged_again.merged
  }
}
