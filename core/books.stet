// Every route's books, with what the edited ones showed at the last report.

part proofs/books

import cpu/simd512
import ./book { Book }
import ./contents { all_have_tonnage, share_of, total_in }
import ./ladder { Ladder, SortKey, vacant }
import ./quotes { Quotes }
import ./slots { Placement }

// After a report on more books than this, the room for their snapshots is given back.
const many_snapshots = 4096

// What a book's ladder was just before its first edit since the last report.
type Snapshot { book: Size, top: Ladder }

pub type Books {
  books: List<Book>,
  snapshots: List<Snapshot> = [],
  pub readonly reported: ProofOnly<List<Ladder>>,  // Each book's ladder at the last report.
}
  claim @books.all(book => book.is_valid()) and @reported.all(ladder => ladder.is_valid())
  claim are_edits_recorded(@books, @snapshots, @reported)
  claim every method except [report] { @reported == old @reported }

// A book is marked as touched exactly when it has a snapshot, which is of what was reported. Any
// other book still shows what was reported.
spec fn are_edits_recorded(books: [Book], snapshots: [Snapshot], reported: [Ladder]) -> Bool {
  reported.size == books.size
    and snapshots.all(
      snapshot => snapshot.book < books.size
        and books[snapshot.book].is_touched
        and snapshot.top == reported[snapshot.book]
    )
    and (every j in 0..snapshots.size {
      every i in 0..j { snapshots[i].book != snapshots[j].book }
    })
    and every index in 0..books.size {
      if books[index].is_touched {
        snapshots.any(snapshot => snapshot.book == index)
      } else {
        books[index].top == reported[index]
      }
    }
}

// The tonnage at a key, whether it's on the book's ladder or in reserve.
pub spec fn Books.total_at(self, book: Int, key: SortKey) -> Int {
  if @books.get(book) is some(found) { found.total_at(key) } else { 0 }
}

// Says whether each total is at least as large as the quotes' part of it.
pub spec fn Books.includes(self, quotes: Quotes) -> Bool {
  every book in 0..@size() {
    every key: SortKey {
      total_in(quotes.contents(), book, key) <= @total_at(book, key)
    }
  }
}

pub spec fn Books.shown(self, book: Int) -> Ladder { @books.get(book)?.top else Ladder {} }

// The books that the next report will visit, in order.
pub spec fn Books.touched(self) -> [Size] {
  claim every book in 0..@size() { result.has(book) or @reported.get(book) == @shown(book) }

  @snapshots.map(snapshot => snapshot.book)
}

pub fn Books.new(count: Size) -> Books {
  claim result.size() == count
  claim every book in 0..count {
    every key: SortKey { result.total_at(book, key) == 0 }
  }

  claim every book in 0..count { result.reported[book] == Ladder {} }

  Books {
    books: List.filled(count, Book()),
    reported: proof_only(range_list(0, count).map(_ => Ladder {})),
  }
}

pub fn Books.size(self) -> Size { @books.size }

pub fn Books.top(self, index: Size) -> read Ladder {
  claim result.is_valid() and result == @shown(index)
  claim every key: SortKey {
    result.total_at(key) == if key <= result.last_key() { @total_at(index, key) } else { 0 }
  }

  @books[index].top
}

internal inline fn Books.add(edit self, placed: Placement) {
  proved require placed.tonnes > 0
  claim @size() == (old self).size()
  claim every book in 0..@size() {
    every key: SortKey {
      @total_at(book, key) == (old self).total_at(book, key) + share_of(placed, book, key)
    }
  }

  @adjust(placed.book, placed.key, placed.tonnes)
}

// Takes away a quote that was added before.
internal inline fn Books.subtract(edit self, placed: Placement) {
  proved require placed.tonnes > 0
  proved require placed.book >= @size() or placed.tonnes <= @total_at(placed.book, placed.key)
  claim @size() == (old self).size()
  claim every book in 0..@size() {
    every key: SortKey {
      @total_at(book, key) == (old self).total_at(book, key) - share_of(placed, book, key)
    }
  }

  @adjust(placed.book, placed.key, -Int(placed.tonnes))
}

inline fn Books.adjust(edit self, book: Size, key: SortKey, change: Int) {
  proved require change != 0 and (book >= @size() or @total_at(book, key) + change >= 0)
  claim @size() == (old self).size() and book < @size()
  claim every index in 0..@size() {
    every other: SortKey {
      @total_at(index, other)
        == (old self).total_at(index, other)
          + if index == book and other == key { change } else { 0 }
    }
  }

  @books[book].adjust(key, change, top => @snapshots.push(Snapshot { book, top }))
}

// Takes out all of one source's quotes, and puts others in. It builds the source's ladders on their
// own, and then merges each with the other sources' just once.
internal simd fn Books.swap_source(edit self, outgoing: Quotes, incoming: Quotes) {
  proved require all_have_tonnage(outgoing.contents()) and all_have_tonnage(incoming.contents())
  proved require @includes(outgoing)
  claim @size() == (old self).size()
  claim every book in 0..@size() {
    every key: SortKey {
      @total_at(book, key)
        == (old self).total_at(book, key)
          - total_in(outgoing.contents(), book, key)
          + total_in(incoming.contents(), book, key)
    }
  }

  simd512.enable()
  var is_affected = List.filled(@books.size, false)
  still_shown = subtract_deep(edit @books, outgoing, edit is_affected)
  staged = stage(edit @books, incoming, edit is_affected)
  merge(edit @books, staged, is_affected, edit @snapshots, @reported)
  spec merged = self
  for at, placed in still_shown {
    invariant every book in 0..@size() {
      every key: SortKey {
        @total_at(book, key)
          == merged.total_at(book, key) - listed_total(still_shown[..at], book, key)
      }
    }

    prove listed_total(still_shown[..at + 1], placed.book, placed.key)
      <= listed_total(still_shown, placed.book, placed.key)
    @subtract(placed)
  }
}

// Subtracts the quotes that are in reserve, and returns the others.
inline fn subtract_deep(
  edit books: List<Book>,
  quotes: Quotes,
  edit is_affected: List<Bool>,
) -> List<Placement> {
  proved require all_have_tonnage(quotes.contents()) and books.all(book => book.is_valid())
  proved require every index in 0..books.size {
    every key: SortKey {
      total_in(quotes.contents(), index, key) <= books[index].total_at(key)
    }
  }

  claim look_alike(old books, books) and books.all(book => book.is_valid())
  claim result.all(placed => placed.tonnes > 0)
  claim every index in 0..books.size {
    every key: SortKey {
      books[index].total_at(key) - listed_total(result, index, key)
        == (old books)[index].total_at(key) - total_in(quotes.contents(), index, key)
    }
  }

  var still_shown = List<Placement>(), walk = quotes.walk()
  while quotes.next(edit walk) is some((_, placed)) {
    invariant look_alike(old books, books) and books.all(book => book.is_valid())
    invariant every index in 0..books.size {
      every key: SortKey {
        books[index].total_at(key)
            - listed_total(still_shown, index, key)
            - total_in(walk.left, index, key)
          == (old books)[index].total_at(key) - total_in(quotes.contents(), index, key)
      }
    }

    is_affected[placed.book] = true
    if not books[placed.book].adjust_if_deep(placed.key, -Int(placed.tonnes)) {
      still_shown.push(placed)
    }
  }

  still_shown
}

// Returns the source's own ladder for each book, or no ladders if it has no quotes. Its deeper
// quotes go in reserve.
inline fn stage(
  edit books: List<Book>,
  quotes: Quotes,
  edit is_affected: List<Bool>,
) -> List<Ladder> {
  proved require all_have_tonnage(quotes.contents()) and books.all(book => book.is_valid())
  claim look_alike(old books, books) and are_staged(books, result, is_affected)
  claim every index in 0..books.size {
    every key: SortKey {
      books[index].total_at(key) + ladder_at(result, index).total_at(key)
        == (old books)[index].total_at(key) + total_in(quotes.contents(), index, key)
    }
  }

  var staged = List.filled(if quotes.is_empty() { 0 } else { books.size }, Ladder {})
  var walk = quotes.walk()
  while quotes.next(edit walk) is some((_, placed)) {
    invariant look_alike(old books, books) and are_staged(books, staged, is_affected)
    invariant every index in 0..books.size {
      every key: SortKey {
        books[index].total_at(key)
            + ladder_at(staged, index).total_at(key)
            + total_in(walk.left, index, key)
          == (old books)[index].total_at(key) + total_in(quotes.contents(), index, key)
      }
    }

    is_affected[placed.book] = true
    books[placed.book].stage(edit staged[placed.book], placed.key, placed.tonnes)
  }

  staged
}

// The books are touched in order, so that the report doesn't depend on how ids are hashed.
inline fn merge(
  edit books: List<Book>,
  staged: [Ladder],
  is_affected: [Bool],
  edit snapshots: List<Snapshot>,
  reported: ProofOnly<List<Ladder>>,
) {
  proved require are_staged(books, staged, is_affected)
  proved require are_edits_recorded(books, snapshots, reported)
  claim are_edits_recorded(books, snapshots, reported)
  claim books.size == (old books).size and books.all(book => book.is_valid())
  claim every index in 0..books.size {
    every key: SortKey {
      books[index].total_at(key)
        == (old books)[index].total_at(key) + ladder_at(staged, index).total_at(key)
    }
  }

  for index, edit book in books {
    invariant books.size == (old books).size and are_edits_recorded(books, snapshots, reported)
    invariant every i in index..books.size { identical(books[i], (old books)[i]) }
    invariant every i in 0..index {
      books[i].is_valid() and every key: SortKey {
        books[i].total_at(key) == (old books)[i].total_at(key) + ladder_at(staged, i).total_at(key)
      }
    }

    if not is_affected[index] { continue }
    book.touch(top => snapshots.push(Snapshot { book: index, top }))
    if staged.get(index) is some(ladder) and ladder.keys[0] != vacant { book.merge(ladder) }
  }
}

pub fn Books.touched_count(self) -> Size { @snapshots.size }

// Calls `visit` for each book that was edited since the last report, with its index, its ladder and
// a mask of the rows that differ.
pub inline fn Books.report(edit self, visit: fn(Size, Ladder, u32)) {
  claim @size() == (old self).size()
  claim every book in 0..@size() {
    @shown(book) == (old self).shown(book)
      and @reported[book] == @shown(book)
      and every key: SortKey { @total_at(book, key) == (old self).total_at(book, key) }
  }

  for at, snapshot in @snapshots {
    invariant every i in 0..@books.size {
      @books[i].is_valid()
        and @books[i].top == (old @books)[i].top
        and @books[i].is_touched
          == ((old @books)[i].is_touched and not @snapshots[..at].any(done => done.book == i))
        and every key: SortKey { @books[i].total_at(key) == (old @books)[i].total_at(key) }
    }

    edit book = @books[snapshot.book]
    book.mark_reported()
    visit(snapshot.book, book.top, book.top.rows_unlike(snapshot.top))
  }

  if @snapshots.size > many_snapshots { @snapshots = [] } else { @snapshots.clear() }
  @reported = proof_only(@books.map(book => book.top))
}
