// Eight sorted rows, with the vector shuffles that open and close a place among them.
//
// Each `for` over the lanes stands for one vector instruction. The functions are `inline`, so that
// they become part of the `simd fn` that calls them.

pub const depth = 8

// The key of a row that isn't in use. It sorts after every real key.
pub const vacant: i32 = 0x7fff_ffff

// Stands for a price. A lower key is a better price, so that both sides can share this code.
pub type SortKey = i32 where it < vacant

pub type Lane = Int where 0 <= it < depth

// A key for each row.
pub type Keys = [i32; depth]

pub data Ladder { keys: Keys = [vacant; depth], tonnes: [Int; depth] = [0; depth] }

pub spec fn are_in_order(keys: Keys) -> Bool {
  every k in 1..depth { keys[k - 1] < keys[k] or keys[k] == vacant }
}

// The keys rise, and the rows that aren't in use come last. Only those have no tonnage.
pub spec fn Ladder.is_valid(self) -> Bool {
  are_in_order(@keys) and every k in 0..depth { @is_valid_row(k) }
}

pub spec fn Ladder.is_valid_row(self, at: Lane) -> Bool {
  if @keys[at] == vacant { @tonnes[at] == 0 } else { @tonnes[at] > 0 }
}

pub spec fn Ladder.is_place_of(self, key: i32, at: Lane) -> Bool {
  every k in 0..depth { (@keys[k] < key) == (k < at) }
}

pub spec fn Ladder.total_at(self, key: SortKey) -> Int {
  if @keys.find(key) is some(at) { @tonnes[at] } else { 0 }
}

pub inline fn Ladder.last_key(self) -> i32 { @keys[depth - 1] }

// Returns the row where a key is or would go, or none if every row is better.
pub inline fn Ladder.place_of(self, key: i32) -> Lane? {
  claim if are_in_order(@keys) {
    every k in 0..depth { (@keys[k] < key) == (k < (result else depth)) }
  }

  var better: u32 = 0
  for k in 0..depth {
    better |= if @keys[k] < key { u32(1) << k } else { 0 }
  }

  Lane.of(better.count_ones())
}

// Puts a new row at `at`. The rows from there on move down, and the last one drops off.
pub inline fn Ladder.open(edit self, at: Lane, key: SortKey, tonnes: Int) {
  claim @keys[..] == (old @keys)[..at] + [key] + (old @keys)[at..depth - 1]
  claim @tonnes[..] == (old @tonnes)[..at] + [tonnes] + (old @tonnes)[at..depth - 1]

  @keys = opened<i32>(@keys, at, key)
  @tonnes = opened(@tonnes, at, tonnes)
}

// Removes the row at `at`. The rows below it move up, and the given one takes the last place.
pub inline fn Ladder.close(edit self, at: Lane, last_key: i32, last_tonnes: Int) {
  claim @keys[..] == (old @keys)[..at] + (old @keys)[at + 1..] + [last_key]
  claim @tonnes[..] == (old @tonnes)[..at] + (old @tonnes)[at + 1..] + [last_tonnes]

  @keys = closed(@keys, at, last_key)
  @tonnes = closed(@tonnes, at, last_tonnes)
}

// Returns a mask with a bit for each row whose key or tonnage isn't the same in both ladders.
pub inline fn Ladder.rows_unlike(self, other: Ladder) -> u32 {
  claim result < 1 << depth
  claim every k in 0..depth {
    has_bit(result, k) == (@keys[k] != other.keys[k] or @tonnes[k] != other.tonnes[k])
  }

  var keys: u32 = 0, tonnes: u32 = 0
  for k in 0..depth {
    keys |= if @keys[k] != other.keys[k] { u32(1) << k } else { 0 }
  }

  for k in 0..depth {
    tonnes |= if @tonnes[k] != other.tonnes[k] { u32(1) << k } else { 0 }
  }

  keys | tonnes
}

inline fn opened<T: Plain>(column: [T; depth], at: Lane, item: T) -> [T; depth] {
  var moved = [item; depth]
  for k in 0..depth { moved[k] = column[(k + depth - 1) % depth] }
  for k in 0..depth {
    moved[k] = if k < at { column[k] } else if k == at { item } else { moved[k] }
  }

  moved
}

inline fn closed<T: Plain>(column: [T; depth], at: Lane, last: T) -> [T; depth] {
  var moved = [last; depth]
  for k in 0..depth { moved[k] = column[(k + 1) % depth] }
  for k in 0..depth {
    moved[k] = if k < at { column[k] } else if k == depth - 1 { last } else { moved[k] }
  }

  moved
}
