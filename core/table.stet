// A hash table from quote ids to placements, which never probes.
//
// An id belongs to one group of slots, and one vector comparison of that group's tags finds it. The
// few quotes that their group can't take spill into an ordinary Map, so no choice of ids can make
// this much slower than a Map is.

part proofs/table

import masks
import ./contents { Contents, is_step, is_updated }
import ./peak { Peak }
import ./slots { Placement, Slot, Stem, narrow_ids, tag_bits }

// A group has a tag for each slot and then a count, which together fill a cache line.
const lanes = 32
const slots_per_group = lanes - 1
const slot_lanes: u32 = (1 << slots_per_group) - 1
const spill_lane = slots_per_group

type Lane = Int where 0 <= it < lanes

// A count that gets this high stays there, since it's no longer exact.
const countless: u16 = 0xffff

// A new table has this many quotes in each group, on average. Above the second, many would spill.
const roomy_load = 22
const crowded_load = 25

// A table for this many quotes takes a few kilobytes, which aren't worth giving back.
const few_quotes = 256

// An id prefers a slot in one run of this many, which can be loaded without waiting for the tags.
const home_size = 8

const free: u16 = 0
const in_use: u16 = 1 << tag_bits

// This is 2^64 over the golden ratio, which spreads consecutive numbers evenly.
const spreader: u64 = 0x9e37_79b9_7f4a_7c15

// The last slot is padding, which keeps each group's tags in a single cache line.
type Group<S: Slot> { tags: [u16; lanes], slots: [S; lanes] }
  // No two of its slots have the same tag.
  claim every j in 0..slots_per_group {
    every i in 0..j { @tags[i] == free or @tags[i] != @tags[j] }
  }

pub type Table<S: Slot> {
  groups: List<Group<S>>,
  origin: u64 = 0,  // Ids are counted from here, so that large ones may still have small stems.
  filled: Int = 0,
  spilled: Map<u64, Placement> = Map(),
  peak: Peak,
  // The plain map that all of this stands for.
  pub readonly contents: ProofOnly<Contents> = proof_only(SpecMap()),
}
  claim @groups.size > 0 and @filled + @spilled.size == @contents.size()
  // Each quote is either in its slot or spilled.
  claim every id: u64 {
    if @in_slot(id) is some(placed) {
      @contents.get(id) == placed and not @spilled.has(id)
    } else {
      @contents.get(id) == @spilled.get(id)
    }
  }
  // Each slot that's in use belongs to the id that it spells.
  claim every index in 0..@groups.size {
    every tag: u16 {
      if @groups[index].slot_with(tag) is some(slot) {
        is_address(id_of(@origin, tag, slot.stem()), @origin, @groups.size, index, tag, slot.stem())
      }
    }
  }
  // A group's count says how many of its quotes have spilled.
  claim every index in 0..@groups.size {
    @groups[index].tags[spill_lane] == countless
      or @groups[index].tags[spill_lane] == spills_from(@spilled, index, @groups.size)
  }

// An id, split into the parts that a table keeps.
data Address { group: u64, home: Lane, tag: u16, stem: Stem }

// Makes a table with room for `count` quotes.
pub fn Table.new(count: Size) -> Table<S> {
  claim every id: u64 { result.contents.get(id) is none }

  empty = Group { tags: [free; lanes], slots: [S.blank(); lanes] }
  Table { groups: List.filled(count / roomy_load + 1, empty), peak: Peak(count) }
}

pub fn Table.size(self) -> Size {
  claim result == @contents.size()

  Size(@filled + @spilled.size)
}

pub fn Table.room(self) -> Size { Size(roomy_load * @groups.size) }

// Says whether so many quotes have spilled that a larger kind of slot is called for.
pub fn Table.is_overrun(self) -> Bool { @spilled.size > lanes + @filled / 16 }

// Starts loading the id's tags, and the slots that most likely include its own.
pub inline fn Table.prefetch(self, id: u64) {
  address = @address_of(id)
  group = @groups[address.group]
  group.tags.prefetch(0)
  group.slots.prefetch(address.home)
}

// Stores a quote, and returns the one that it replaces. If the id's group isn't enough to settle
// where the quote belongs, this changes nothing and fails, and the caller has to use `put`.
pub inline fn Table.put_quickly(edit self, id: u64, placed: Placement) -> Placement?
    fails Unsettled {
  claim if fails { identical(@contents, old @contents) }
  claim if succeeds {
    result == (old @contents).get(id) and is_updated(old @contents, @contents, id, placed)
  }

  address = @address_of(id)
  slot = S.pack(address.stem, placed) else fail Unsettled {}
  edit group = @groups[address.group]
  if group.lane_with(address.tag) is some(lane) {
    if group.slots[lane].stem() != address.stem { fail Unsettled {} }
    @contents = proof_only(@contents.with_entry(id, placed))
    return replace(edit group.slots[lane], slot).placement()
  }

  if group.tags[spill_lane] != 0 or not group.fill_lane(address, slot) { fail Unsettled {} }
  @filled += 1
  @contents = proof_only(@contents.with_entry(id, placed))
  none
}

pub type Unsettled {}

// Stores a quote, and returns the one that it replaces.
pub simd fn Table.put(edit self, id: u64, placed: Placement) -> Placement? {
  claim result == (old @contents).get(id) and is_updated(old @contents, @contents, id, placed)

  replaced = @remove(id)
  if @size() == 0 {
    prove every other: u64 { @contents.get(other) is none }
    prove every index in 0..@groups.size {
      every tag: u16 { @groups[index].slot_with(tag) is none }
    }

    @origin = id -% narrow_ids / 2
  }

  if @filled > crowded_load * @groups.size { @resize(@room_to_grow()) }
  @insert(id, placed)
  replaced
}

pub inline fn Table.remove(edit self, id: u64) -> Placement? {
  claim result == (old @contents).get(id) and is_updated(old @contents, @contents, id, none)

  address = @address_of(id)
  edit group = @groups[address.group]
  if group.lane_with(address.tag) is some(lane) and group.slots[lane].stem() == address.stem {
    group.tags[lane] = free
    @filled -= 1
    @contents = proof_only(@contents.without(id))
    return group.slots[lane].placement()
  }

  if group.tags[spill_lane] == 0 { none } else { @remove_spilled(id) }
}

// Moves the quotes to a smaller table, if most of this one's room is no longer used.
pub inline fn Table.trim(edit self) {
  claim every id: u64 { @contents.get(id) == (old @contents).get(id) }

  @peak.record(@size())
  if @peak.should_shrink(@size(), few_quotes) { @resize(@snug_room()) }
}

// Room for its quotes and a quarter more. Growing in such small steps saves memory.
fn Table.snug_room(self) -> Size { @size() + @size() / 4 }

// A table doubles on its way back to a size that it has had, so that a source whose quotes keep
// swelling and shrinking causes few rebuilds.
fn Table.room_to_grow(self) -> Size {
  regained = min(2 * @size(), @peak.highest())
  max(regained, @snug_room())
}

fn Table.resize(edit self, count: Size) {
  claim every id: u64 { @contents.get(id) == (old @contents).get(id) }

  peak = @peak.restarted(count)
  self = rebuilt<S, S>(self, count)
  @peak = peak
}

// How far a pass over a table's quotes has got. It takes the groups first, and then what spilled.
pub type Walk {
  groups_begun: Size = 0,
  lanes_left: u64 = 0,  // The slots that it has yet to visit in the last of those groups.
  spills_done: Size = 0,
  pub readonly left: ProofOnly<Contents>,  // The quotes that it has yet to return.
}

// The quotes that the walk has left are just those that are ahead of it in this table.
pub spec fn Table.has_walk(self, walk: Walk) -> Bool {
  walk.groups_begun <= @groups.size
    and walk.spills_done <= @spilled.size
    and (every k in 0..64 {
      if has_bit(walk.lanes_left, k) {
        walk.groups_begun > 0
          and k < slots_per_group
          and @groups[walk.groups_begun - 1].tags[k] != free
      }
    })
    and every id: u64 {
      walk.left.get(id) == if @is_ahead(walk, id) { @contents.get(id) } else { none }
    }
}

pub fn Table.walk(self) -> Walk {
  claim @has_walk(result) and identical(result.left, @contents)

  Walk { left: @contents }
}

// Returns the walk's next id and placement, in no useful order.
internal inline fn Table.next(self, edit walk: Walk) -> (u64, Placement)? {
  proved require @has_walk(walk)
  claim @has_walk(walk) and is_step(old walk.left, walk.left, result)

  while walk.lanes_left == 0 {
    invariant @has_walk(walk) and identical(walk.left, old walk.left)

    if walk.groups_begun == @groups.size { return @next_spilled(edit walk) }
    walk.lanes_left = @groups[walk.groups_begun].used_lanes()
    walk.groups_begun += 1
  }

  group = @groups[walk.groups_begun - 1]
  lane = masks.first_set_bit(walk.lanes_left)
  walk.lanes_left = masks.clear_first_set_bit(walk.lanes_left)
  slot = group.slots[lane]
  id = id_of(@origin, group.tags[lane], slot.stem())
  prove identical(group.slot_with(group.tags[lane]), some(slot))
  prove is_address(id, @origin, @groups.size, walk.groups_begun - 1, group.tags[lane], slot.stem())
  prove @in_slot(id) == slot.placement()
  walk.left = proof_only(walk.left.without(id))
  (id, slot.placement())
}

inline fn Table.next_spilled(self, edit walk: Walk) -> (u64, Placement)? {
  proved require @has_walk(walk) and walk.groups_begun == @groups.size and walk.lanes_left == 0
  claim @has_walk(walk) and is_step(old walk.left, walk.left, result)

  at = walk.spills_done
  if at == @spilled.size { return none }
  walk.spills_done += 1
  walk.left = proof_only(walk.left.without(@spilled.key_at(at)))
  (@spilled.key_at(at), @spilled.value_at(at))
}

// Returns the same quotes in a table that has room for `count`.
pub simd fn rebuilt<From: Slot, To: Slot>(from: Table<From>, count: Size) -> Table<To> {
  claim every id: u64 { result.contents.get(id) == from.contents.get(id) }

  var table = Table<To>.new(count)
  table.origin = from.origin
  var walk = from.walk()
  while from.next(edit walk) is some((id, placed)) {
    invariant every other: u64 {
      table.contents.get(other)
        == if walk.left.has(other) { none } else { from.contents.get(other) }
    }

    table.insert(id, placed)
  }

  table
}

fn Table.remove_spilled(edit self, id: u64) -> Placement? {
  proved require @in_slot(id) is none
  claim result == (old @contents).get(id) and is_updated(old @contents, @contents, id, none)

  address = @address_of(id)
  placed = try @spilled.swap_remove(id)
  @contents = proof_only(@contents.without(id))
  edit group = @groups[address.group]
  if group.tags[spill_lane] != countless { group.tags[spill_lane] -= 1 }
  placed
}

// Adds a quote whose id isn't in the table.
inline fn Table.insert(edit self, id: u64, placed: Placement) {
  proved require @contents.get(id) is none
  claim is_updated(old @contents, @contents, id, placed)

  address = @address_of(id)
  edit group = @groups[address.group]
  if S.pack(address.stem, placed) is some(slot)
      and group.lane_with(address.tag) is none
      and group.fill_lane(address, slot) {
    @filled += 1
  } else {
    if group.tags[spill_lane] != countless { group.tags[spill_lane] += 1 }
    @spilled[id] = placed
  }

  @contents = proof_only(@contents.with_entry(id, placed))
}

inline fn Table.address_of(self, id: u64) -> Address {
  claim is_address(id, @origin, @groups.size, result.group, result.tag, result.stem)
  claim result.group < @groups.size

  spot = (id *% spreader).mul_high(u64(@groups.size) * lanes)
  offset = id -% @origin
  stem = Stem(offset >> tag_bits)
  Address {
    group: spot / lanes,
    home: Lane(spot & (lanes - home_size)),
    tag: tag_of(offset, stem),
    stem,
  }
}

// Mixes the stem into an id's low bits, to tell ids apart even if those are all alike. Doing that a
// second time undoes it.
inline fn tag_of(low_bits: u64, stem: u64) -> u16 {
  u16.wrap(low_bits ^ ((stem *% spreader) >> 48)) | in_use
}

// Puts an id back together from the parts that a slot and its tag keep.
inline fn id_of(origin: u64, tag: u16, stem: u64) -> u64 {
  origin +% ((stem <<% tag_bits) | u64(tag_of(tag, stem) ^ in_use))
}

// Takes a free slot, as near to the address's home as it can. Returns false if there's none.
inline fn Group.fill_lane(edit self, address: Address, slot: S) -> Bool {
  proved require address.tag != free and @slot_with(address.tag) is none
  claim result or identical(self, old self)
  claim @tags[spill_lane] == (old @tags)[spill_lane]
  claim if result {
    every tag: u16 {
      identical(
        @slot_with(tag),
        if tag == address.tag { some(slot) } else { (old self).slot_with(tag) },
      )
    }
  }

  choices = @lanes_with(free) & slot_lanes
  if choices == 0 { return false }
  lane = first_choice(choices, address.home)
  @tags[lane] = address.tag
  @slots[lane] = slot
  true
}

// Returns the first of the mask's lanes, going round from `home`.
inline fn first_choice(choices: u32, home: Lane) -> Lane {
  claim if choices != 0 { has_bit(choices, result) }

  (home + choices.rotate_right(home).trailing_zeros()) % lanes
}

inline fn Group.used_lanes(self) -> u32 {
  claim every k in 0..64 {
    has_bit(result, k) == (k < slots_per_group and @tags[k] != free)
  }

  ~@lanes_with(free) & slot_lanes
}

inline fn Group.lanes_with(self, tag: u16) -> u32 {
  claim every k in 0..lanes { has_bit(result, k) == (@tags[k] == tag) }

  masks.bitmask_x32(k => @tags[k] == tag)
}

inline fn Group.lane_with(self, tag: u16) -> Int? {
  claim result == @tags[..slots_per_group].find(tag)

  lane = @lanes_with(tag).trailing_zeros()
  if lane < slots_per_group { lane } else { none }
}
