// Every route's books, with what the edited ones showed at the last report.

import ./book { Book }
import ./ladder { Ladder, vacant }
import ./quotes { Quotes }
import ./slots { Placement }

// What a book's ladder was just before its first edit since the last report.
type Snapshot { book: Size, top: Ladder }

// A book is marked as touched exactly when it has a snapshot.
pub type Books { books: List<Book>, snapshots: List<Snapshot> = [] }

pub fn Books.new(count: Size) -> Books { Books { books: List.filled(count, Book()) } }

pub fn Books.size(self) -> Size { @books.size }

pub fn Books.top(self, index: Size) -> read Ladder { @books[index].top }

pub inline fn Books.add(edit self, placed: Placement) {
  edit book = @books[placed.book]
  if book.would_show(placed.key) { touch(edit book, placed.book, edit @snapshots) }
  book.add(placed.key, placed.tonnes)
}

// Takes away a quote that was added before.
pub inline fn Books.subtract(edit self, placed: Placement) {
  edit book = @books[placed.book]
  if book.would_show(placed.key) { touch(edit book, placed.book, edit @snapshots) }
  book.subtract(placed.key, placed.tonnes)
}

// Takes out all of one source's quotes, and puts others in. It builds the source's ladders on their
// own, and then merges each with the other sources' just once.
pub simd fn Books.swap_source(edit self, outgoing: Quotes, incoming: Quotes) {
  // The books are touched in order, so that the report doesn't depend on how ids are hashed.
  var is_affected = List.filled(@books.size, false)
  outgoing.each(placed => { is_affected[placed.book] = true })
  incoming.each(placed => { is_affected[placed.book] = true })
  for index, edit book in @books {
    if is_affected[index] { touch(edit book, index, edit @snapshots) }
  }

  outgoing.each(placed => @books[placed.book].subtract(placed.key, placed.tonnes))

  var staged = List.filled(@books.size, Ladder {})
  incoming.each(placed => {
    @books[placed.book].stage(edit staged[placed.book], placed.key, placed.tonnes)
  })

  for index, ladder in staged {
    if ladder.keys[0] != vacant { @books[index].merge(ladder) }
  }
}

pub inline fn Books.has_edits(self) -> Bool { not @snapshots.is_empty() }

// Calls `visit` for each book that was edited since the last report, with its index, its ladder and
// a mask of the rows that differ.
pub inline fn Books.report(edit self, visit: fn(Size, Ladder, u32)) {
  for snapshot in @snapshots {
    edit book = @books[snapshot.book]
    book.is_touched = false
    visit(snapshot.book, book.top, book.top.rows_unlike(snapshot.top))
  }

  @snapshots.clear()
}

// This has to come before any edit to a ladder, or the edit would be missing from the next report.
inline fn touch(edit book: Book, index: Size, edit snapshots: List<Snapshot>) {
  if book.is_touched { return }
  book.is_touched = true
  snapshots.push(Snapshot { book: index, top: book.top })
}
