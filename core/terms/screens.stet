// The terms for a ladder's rows, and for the changes that bring a screen up to date.

part of desk

// What one row of a ladder shows now.
pub spec fn Desk.row(self, route: Int, side: Side, position: Int) -> Row? {
  row_in(@books.shown(book_for(route, side)), side, position)
}

// What it showed when the changes were last taken, and so what a screen that applied them has.
pub spec fn Desk.reported_row(self, route: Int, side: Side, position: Int) -> Row? {
  row_in(@books.reported.get(book_for(route, side)) else Ladder {}, side, position)
}

spec fn row_in(ladder: Ladder, side: Side, position: Int) -> Row? {
  key = ladder.keys.get(position) else return none
  if key == rows.vacant { return none }
  Row { price: if side == :bid { -Int(key) } else { key }, tonnes: ladder.tonnes[position] }
}

// The changes from `start` on bring a screen up to date, and none is needless.
pub spec fn Desk.is_told_by(self, changes: [Change], start: Size) -> Bool {
  @are_needed(changes, start)
    and every book in 0..@books.size() { @are_complete(changes, start, book) }
}

// Each change has the row that's there now, which the screen doesn't have, and no row comes twice.
spec fn Desk.are_needed(self, changes: [Change], start: Size) -> Bool {
  every at in start..changes.size {
    change = changes[at]
    0 <= change.route < @route_count()
      and 0 <= change.position < depth
      and change.row == @row(change.route, change.side, change.position)
      and change.row != @reported_row(change.route, change.side, change.position)
      and every earlier in start..at {
        not is_for(changes[earlier], change.route, change.side, change.position)
      }
  }
}

// Each of the book's rows that differs from the screen's has a change.
spec fn Desk.are_complete(self, changes: [Change], start: Size, book: Int) -> Bool {
  (route, side) = (book / 2, if book % 2 == 0 { Side.bid } else { Side.offer })
  every position in 0..depth {
    @row(route, side, position) == @reported_row(route, side, position)
      or any at in start..changes.size { is_for(changes[at], route, side, position) }
  }
}

spec fn is_for(change: Change, route: Int, side: Side, position: Int) -> Bool {
  change.route == route and change.side == side and change.position == position
}

// The ladders and the sources are as they were, and the screen is now taken to match them.
spec fn is_reported(before: Desk, after: Desk) -> Bool {
  identical(after.sources, before.sources)
    and after.books.size() == before.books.size()
    and every book in 0..after.books.size() {
      after.books.shown(book) == before.books.shown(book)
        and after.books.reported.get(book) == after.books.shown(book)
    }
}
