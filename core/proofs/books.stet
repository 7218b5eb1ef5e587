// Terms for the stages of swapping a source's quotes.

part of books

// They differ only in what's in reserve.
spec fn look_alike(a: [Book], b: [Book]) -> Bool {
  a.size == b.size
    and every i in 0..a.size { a[i].top == b[i].top and a[i].is_touched == b[i].is_touched }
}

// Each book can be merged with its staged ladder, and is marked if that has any rows.
spec fn are_staged(books: [Book], staged: [Ladder], is_affected: [Bool]) -> Bool {
  every i in 0..books.size {
    books[i].is_valid_with(ladder_at(staged, i))
      and (is_affected.get(i) == true or ladder_at(staged, i) == Ladder {})
  }
}

spec fn ladder_at(staged: [Ladder], index: Int) -> Ladder { staged.get(index) else Ladder {} }

spec fn listed_total(placements: [Placement], book: Int, key: SortKey) -> Int {
  claim result >= 0

  placements.sum(placed => share_of(placed, book, key))
}
