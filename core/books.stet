// Every route's books, with what the edited ones showed at the last report.

import ./book { Book }
import ./ladder { Ladder, SortKey, vacant }
import ./quotes { Quotes }
import ./slots { Placement }

// What a book's ladder was just before its first edit since the last report.
type Snapshot { book: Size, top: Ladder }

// A book is marked as touched exactly when it has a snapshot.
pub type Books { books: List<Book>, snapshots: List<Snapshot> = [] }

pub fn Books.new(count: Size) -> Books { Books { books: List.filled(count, Book()) } }

pub fn Books.size(self) -> Size { @books.size }

pub fn Books.top(self, index: Size) -> read Ladder { @books[index].top }

pub inline fn Books.add(edit self, placed: Placement) {
  @adjust(placed.book, placed.key, placed.tonnes)
}

// Takes away a quote that was added before.
pub inline fn Books.subtract(edit self, placed: Placement) {
  @adjust(placed.book, placed.key, -Int(placed.tonnes))
}

inline fn Books.adjust(edit self, book: Size, key: SortKey, change: Int) {
  @books[book].adjust(key, change, top => @snapshots.push(Snapshot { book, top }))
}

// Takes out all of a source's quotes.
pub simd fn Books.remove_source(edit self, quotes: Quotes) {
  quotes.each(placed => {
    @touch(placed.book)
    @subtract(placed)
  })
}

// Puts in all of a source's quotes. It builds the source's ladders on their own, and then merges
// each with the other sources' just once.
pub simd fn Books.merge_source(edit self, quotes: Quotes) {
  var staged = List.filled(@books.size, Ladder {})
  quotes.each(placed => {
    @touch(placed.book)
    @books[placed.book].stage(edit staged[placed.book], placed.key, placed.tonnes)
  })

  for index, ladder in staged {
    if ladder.keys[0] != vacant { @books[index].merge(ladder) }
  }
}

pub fn Books.touched_count(self) -> Size { @snapshots.size }

// Orders all but the first `count` touched books by index, so that a report doesn't depend on how
// a source's ids are hashed.
pub fn Books.sort_touched_after(edit self, count: Size) {
  @snapshots[count..].sort_by_int(snapshot => snapshot.book)
}

pub inline fn Books.has_edits(self) -> Bool { not @snapshots.is_empty() }

// Calls `visit` for each book that was edited since the last report, with its index, its ladder and
// a mask of the rows that differ.
pub inline fn Books.report(edit self, visit: fn(Size, Ladder, u32)) {
  for snapshot in @snapshots {
    edit book = @books[snapshot.book]
    book.mark_reported()
    visit(snapshot.book, book.top, book.top.rows_unlike(snapshot.top))
  }

  @snapshots.clear()
}

inline fn Books.touch(edit self, book: Size) {
  @books[book].touch(top => @snapshots.push(Snapshot { book, top }))
}
