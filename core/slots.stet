// Two ways to pack a live quote into a hash table's slot.
//
// The table's size decides how often a message waits for memory. So quotes take one word each
// while nearly all of them fit, as they do in an ordinary freight market, and two words otherwise.

import ./ladder { SortKey }

// The table keeps this many of an id's low bits outside the slot. The slot has the rest, its stem.
pub const tag_bits = 15

pub type Stem = u64 where it < 1 << (64 - tag_bits)

// Where a live quote's tonnage is counted.
pub data Placement { book: Size, key: SortKey, tonnes: u32 }

pub trait Slot: Plain {
  blank() -> Self

  // Returns none if one of the numbers is too large for this kind of slot.
  pack(stem: Stem, placed: Placement) -> Self?

  stem(self) -> u64
    claim never panics
    claim terminates

  placement(self) -> Placement
    claim never panics
    claim terminates
}

// From the lowest bit up, it has 20 bits of tonnage, 14 of stem, 12 of book and 18 of signed key.
pub type Narrow { bits: u64 }

// Narrow slots can tell this many consecutive ids apart.
pub const narrow_ids: u64 = 1 << (tag_bits + 14)

pub Narrow is Slot {
  fn blank() -> Narrow { Narrow { bits: 0 } }

  fn pack(stem: Stem, placed: Placement) -> Narrow? {
    claim if result is some(slot) { slot.stem() == stem and slot.placement() == placed }

    Placement { book, key, tonnes } = placed
    if tonnes >= 1 << 20 or stem >= 1 << 14 or book >= 1 << 12 { return none }
    if not -(1 << 17) <= key < 1 << 17 { return none }
    Narrow { bits: u64(tonnes) | (stem << 20) | (u64(book) << 34) | (u64.wrap(key) <<% 46) }
  }

  fn stem(self) -> u64 { (@bits >> 20) & 0x3fff }

  fn placement(self) -> Placement {
    Placement {
      book: Size((@bits >> 34) & 0xfff),
      key: SortKey(Int.wrap(@bits) >> 46),
      tonnes: u32(@bits & 0xf_ffff),
    }
  }
}

// It has room for any id, price and tonnage. The book takes the place of the id's low bits.
pub type Wide { stem_and_book: u64, key: SortKey, tonnes: u32 }

pub Wide is Slot {
  fn blank() -> Wide { Wide { stem_and_book: 0, key: 0, tonnes: 0 } }

  fn pack(stem: Stem, placed: Placement) -> Wide? {
    claim if result is some(slot) { slot.stem() == stem and slot.placement() == placed }

    Placement { book, key, tonnes } = placed
    if book >= 1 << tag_bits { return none }
    Wide { stem_and_book: (stem << tag_bits) | u64(book), key, tonnes }
  }

  fn stem(self) -> u64 { @stem_and_book >> tag_bits }

  fn placement(self) -> Placement {
    Placement { book: Size(@stem_and_book % (1 << tag_bits)), key: @key, tonnes: @tonnes }
  }
}
