// One source's live quotes, by id, in the smallest kind of table that suits them.

import ./slots { Narrow, Placement, Wide }
import ./table { Table, Walk, rebuilt }

pub type Quotes = narrow(Table<Narrow>) | wide(Table<Wide>)

// Makes room for `count` quotes.
pub fn Quotes.new(count: Size = 0) -> Quotes { :narrow(Table<Narrow>.new(count)) }

pub fn Quotes.is_empty(self) -> Bool {
  match self {
    :narrow(table) => table.size() == 0
    :wide(table) => table.size() == 0
  }
}

// Stores a quote, and returns the one that it replaces.
pub inline fn Quotes.put(edit self, id: u64, placed: Placement) -> Placement? {
  {
    match edit self {
      :narrow(table) => table.put_quickly(id, placed)
      :wide(table) => table.put_quickly(id, placed)
    }
  } catch _ {
    @put_slowly(id, placed)
  }
}

pub inline fn Quotes.remove(edit self, id: u64) -> Placement? {
  match edit self {
    :narrow(table) => table.remove(id)
    :wide(table) => table.remove(id)
  }
}

pub fn Quotes.walk(self) -> Walk {
  match self {
    :narrow(table) => table.walk()
    :wide(table) => table.walk()
  }
}

// Returns the placement of the walk's next quote, in no useful order.
pub inline fn Quotes.next(self, edit walk: Walk) -> Placement? {
  (_, placed) = try match self {
    :narrow(table) => table.next(edit walk)
    :wide(table) => table.next(edit walk)
  }

  placed
}

pub inline fn Quotes.prefetch(self, id: u64) {
  match self {
    :narrow(table) => table.prefetch(id)
    :wide(table) => table.prefetch(id)
  }
}

fn Quotes.put_slowly(edit self, id: u64, placed: Placement) -> Placement? {
  if self is :narrow(table) and table.is_overrun() {
    self = :wide(rebuilt<Narrow, Wide>(table, max(table.room(), table.size())))
  }

  match edit self {
    :narrow(table) => table.put(id, placed)
    :wide(table) => table.put(id, placed)
  }
}
