// Every route's books, with what the edited ones showed at the last report.

import cpu/simd512
import ./book { Book }
import ./ladder { Ladder, SortKey, vacant }
import ./quotes { Quotes }
import ./slots { Placement }

// What a book's ladder was just before its first edit since the last report.
type Snapshot { book: Size, top: Ladder }

// A book is marked as touched exactly when it has a snapshot.
pub type Books { books: List<Book>, snapshots: List<Snapshot> = [] }

pub fn Books.new(count: Size) -> Books { Books { books: List.filled(count, Book()) } }

pub fn Books.size(self) -> Size { @books.size }

pub fn Books.top(self, index: Size) -> read Ladder { @books[index].top }

pub inline fn Books.add(edit self, placed: Placement) {
  @adjust(placed.book, placed.key, placed.tonnes)
}

// Takes away a quote that was added before.
pub inline fn Books.subtract(edit self, placed: Placement) {
  @adjust(placed.book, placed.key, -Int(placed.tonnes))
}

inline fn Books.adjust(edit self, book: Size, key: SortKey, change: Int) {
  @books[book].adjust(key, change, top => @snapshots.push(Snapshot { book, top }))
}

// Takes out all of one source's quotes, and puts others in. It builds the source's ladders on their
// own, and then merges each with the other sources' just once.
pub simd fn Books.swap_source(edit self, outgoing: Quotes, incoming: Quotes) {
  simd512.enable()
  var is_affected = List.filled(@books.size, false), still_shown = List<Placement>()
  var leaving = outgoing.walk()
  while outgoing.next(edit leaving) is some((_, placed)) {
    is_affected[placed.book] = true
    if not @books[placed.book].adjust_if_deep(placed.key, -Int(placed.tonnes)) {
      still_shown.push(placed)
    }
  }

  var staged = List.filled(if incoming.is_empty() { 0 } else { @books.size }, Ladder {})
  var arriving = incoming.walk()
  while incoming.next(edit arriving) is some((_, placed)) {
    is_affected[placed.book] = true
    @books[placed.book].stage(edit staged[placed.book], placed.key, placed.tonnes)
  }

  // The books are touched in order, so that the report doesn't depend on how ids are hashed.
  for index, edit book in @books {
    if not is_affected[index] { continue }
    book.touch(top => @snapshots.push(Snapshot { book: index, top }))
    if staged.get(index) is some(ladder) and ladder.keys[0] != vacant { book.merge(ladder) }
  }

  for placed in still_shown { @subtract(placed) }
}

pub fn Books.touched_count(self) -> Size { @snapshots.size }

// Calls `visit` for each book that was edited since the last report, with its index, its ladder and
// a mask of the rows that differ.
pub inline fn Books.report(edit self, visit: fn(Size, Ladder, u32)) {
  for snapshot in @snapshots {
    edit book = @books[snapshot.book]
    book.mark_reported()
    visit(snapshot.book, book.top, book.top.rows_unlike(snapshot.top))
  }

  @snapshots.clear()
}
