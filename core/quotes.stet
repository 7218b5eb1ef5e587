// One source's live quotes, by id, in the smallest kind of table that suits them.

import ./contents { Contents, is_step, is_updated }
import ./slots { Narrow, Placement, Wide }
import ./table { Table, Walk, rebuilt }

pub type Quotes = narrow(Table<Narrow>) | wide(Table<Wide>)

pub spec fn Quotes.contents(self) -> Contents {
  match self {
    :narrow(table) => table.contents
    :wide(table) => table.contents
  }
}

pub spec fn Quotes.has_walk(self, walk: Walk) -> Bool {
  match self {
    :narrow(table) => table.has_walk(walk)
    :wide(table) => table.has_walk(walk)
  }
}

// Makes room for `count` quotes.
pub fn Quotes.new(count: Size = 0) -> Quotes {
  claim every id: u64 { result.contents().get(id) is none }

  :narrow(Table<Narrow>.new(count))
}

pub fn Quotes.is_empty(self) -> Bool {
  claim result == @contents().is_empty()

  match self {
    :narrow(table) => table.size() == 0
    :wide(table) => table.size() == 0
  }
}

// Stores a quote, and returns the one that it replaces.
pub inline fn Quotes.put(edit self, id: u64, placed: Placement) -> Placement? {
  claim result == (old self).contents().get(id)
  claim is_updated((old self).contents(), @contents(), id, placed)

  {
    match edit self {
      :narrow(table) => table.put_quickly(id, placed)
      :wide(table) => table.put_quickly(id, placed)
    }
  } catch _ {
    @put_slowly(id, placed)
  }
}

pub inline fn Quotes.remove(edit self, id: u64) -> Placement? {
  claim result == (old self).contents().get(id)
  claim is_updated((old self).contents(), @contents(), id, none)

  removed = match edit self {
    :narrow(table) => table.remove(id)
    :wide(table) => table.remove(id)
  }

  if removed is not none { @trim() }
  removed
}

// Gives back memory, if there's far more room than the quotes need.
pub inline fn Quotes.trim(edit self) {
  claim every id: u64 { @contents().get(id) == (old self).contents().get(id) }

  match edit self {
    :narrow(table) => table.trim()
    :wide(table) => table.trim()
  }
}

pub fn Quotes.walk(self) -> Walk {
  claim @has_walk(result) and identical(result.left, @contents())

  match self {
    :narrow(table) => table.walk()
    :wide(table) => table.walk()
  }
}

// Returns the walk's next id and placement, in no useful order.
internal inline fn Quotes.next(self, edit walk: Walk) -> (u64, Placement)? {
  proved require @has_walk(walk)
  claim @has_walk(walk) and is_step(old walk.left, walk.left, result)

  match self {
    :narrow(table) => table.next(edit walk)
    :wide(table) => table.next(edit walk)
  }
}

pub inline fn Quotes.prefetch(self, id: u64) {
  match self {
    :narrow(table) => table.prefetch(id)
    :wide(table) => table.prefetch(id)
  }
}

fn Quotes.put_slowly(edit self, id: u64, placed: Placement) -> Placement? {
  claim result == (old self).contents().get(id)
  claim is_updated((old self).contents(), @contents(), id, placed)

  if self is :narrow(table) and table.is_overrun() {
    self = :wide(rebuilt<Narrow, Wide>(table, max(table.room(), table.size())))
  }

  match edit self {
    :narrow(table) => table.put(id, placed)
    :wide(table) => table.put(id, placed)
  }
}
