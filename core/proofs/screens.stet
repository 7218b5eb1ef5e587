// Terms and lemmas that tie the changes to a screen.

part of desk

// The changes from `start` on are for the mask's rows before `end`, in order.
spec fn lists_rows(
  changes: [Change],
  start: Size,
  book: Size,
  top: Ladder,
  mask: u32,
  end: Int,
) -> Bool {
  (every at in start..changes.size {
    change = changes[at]
    book_for(change.route, change.side) == book
      and 0 <= change.position < end
      and has_bit(mask, change.position)
      and change.row == row_in(top, change.side, change.position)
      and every earlier in start..at { changes[earlier].position < change.position }
  })
    and every position in 0..end {
      if has_bit(mask, position) {
        any at in start..changes.size { changes[at].position == position }
      }
    }
}

// A screen that applies the changes in order ends up with the ladder's row in each place.
pub proof fn screen_matches(desk: Desk, changes: [Change], route: Int, side: Side, position: Int) {
  require desk.is_told_by(changes, 0) and 0 <= route < desk.route_count() and 0 <= position < depth
  claim desk.row(route, side, position)
    == match changes.find_last_where(change => is_for(change, route, side, position)) {
      some(at) => changes[at].row
      none => desk.reported_row(route, side, position)
    }

  prove desk.are_complete(changes, 0, book_for(route, side))
}
