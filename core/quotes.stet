// One source's live quotes, by id, in the smallest kind of table that suits them.

import hint
import ./slots { Narrow, Placement, Slot, Wide, narrow_ids }
import ./table { Table }

pub type Quotes = narrow(Table<Narrow>) | wide(Table<Wide>)

// Makes room for `count` quotes, whose ids are probably not far from `likely_id`.
pub fn Quotes.new(count: Size = 0, likely_id: u64 = 0) -> Quotes {
  :narrow(Table<Narrow>.new(count, likely_id -% narrow_ids / 2))
}

// Stores a quote, and returns the one that it replaces.
pub inline fn Quotes.put(edit self, id: u64, placed: Placement) -> Placement? {
  {
    match edit self {
      :narrow(table) => table.put_quickly(id, placed)
      :wide(table) => table.put_quickly(id, placed)
    }
  } catch _ {
    @put_slowly(id, placed)
  }
}

pub inline fn Quotes.remove(edit self, id: u64) -> Placement? {
  match edit self {
    :narrow(table) => table.remove(id)
    :wide(table) => table.remove(id)
  }
}

// Calls `visit` with each quote's placement, in no useful order.
pub inline fn Quotes.each(self, visit: fn(Placement)) {
  match self {
    :narrow(table) => table.each((_, placed) => visit(placed))
    :wide(table) => table.each((_, placed) => visit(placed))
  }
}

pub inline fn Quotes.prefetch(self, id: u64) {
  match self {
    :narrow(table) => table.prefetch(id)
    :wide(table) => table.prefetch(id)
  }
}

simd fn Quotes.put_slowly(edit self, id: u64, placed: Placement) -> Placement? {
  hint.no_inline()
  if self is :narrow(table) and not table.can_pack(id, placed) {
    self = :wide(copied<Narrow, Wide>(table, table.room()))
  }

  match edit self {
    :narrow(table) => put_and_grow(edit table, id, placed)
    :wide(table) => put_and_grow(edit table, id, placed)
  }
}

inline fn put_and_grow<S: Slot>(edit table: Table<S>, id: u64, placed: Placement) -> Placement? {
  if table.is_crowded() { table = copied<S, S>(table, table.size() + table.size() / 4) }
  table.put(id, placed)
}

fn copied<From: Slot, To: Slot>(table: Table<From>, count: Size) -> Table<To> {
  var larger = Table<To>.new(count, table.origin)
  table.each((id, placed) => { _ = larger.put(id, placed) })
  larger
}
