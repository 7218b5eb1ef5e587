// A hash table from quote ids to placements, which never probes.
//
// An id belongs to one group of slots, and one vector comparison of that group's tags finds it. The
// few quotes that their group can't take spill into an ordinary Map, so no choice of ids can make
// this much slower than a Map is.

import masks
import ./slots { Placement, Slot, Stem, narrow_ids, tag_bits }

// A group has a tag for each slot and then a count, which together fill a cache line.
const lanes = 32
const slots_per_group = lanes - 1
const slot_lanes: u32 = (1 << slots_per_group) - 1
const spill_lane = slots_per_group

type Lane = Int where 0 <= it < lanes

// A count that gets this high stays there, since it's no longer exact.
const countless: u16 = 0xffff

// A new table has this many quotes in each group, on average. Above the second, many would spill.
const roomy_load = 22
const crowded_load = 25

// An id prefers a slot in one run of this many, which can be loaded without waiting for the tags.
const home_size = 8

const free: u16 = 0
const in_use: u16 = 1 << tag_bits

// This is 2^64 over the golden ratio, which spreads consecutive numbers evenly.
const spreader: u64 = 0x9e37_79b9_7f4a_7c15

// No two of a group's slots have the same tag. The last slot is padding, which keeps each group's
// tags in a single cache line.
type Group<S: Slot> { tags: [u16; lanes], slots: [S; lanes] }

pub type Table<S: Slot> {
  groups: List<Group<S>>,
  origin: u64 = 0,  // Ids are counted from here, so that large ones may still have small stems.
  filled: Int = 0,
  spilled: Map<u64, Placement> = Map(),
}

// An id, split into the parts that a table keeps.
data Address { group: u64, home: Lane, tag: u16, stem: Stem }

// Makes a table with room for `count` quotes.
pub fn Table.new(count: Size) -> Table<S> {
  empty = Group { tags: [free; lanes], slots: [S.blank(); lanes] }
  Table { groups: List.filled(count / roomy_load + 1, empty) }
}

pub fn Table.size(self) -> Size { Size(@filled + @spilled.size) }

pub fn Table.room(self) -> Size { Size(roomy_load * @groups.size) }

// Says whether so many quotes have spilled that a larger kind of slot is called for.
pub fn Table.is_overrun(self) -> Bool { @spilled.size > lanes + @filled / 16 }

// Starts loading the id's tags, and the slots that most likely include its own.
pub inline fn Table.prefetch(self, id: u64) {
  address = @address_of(id)
  group = @groups[address.group]
  group.tags.prefetch(0)
  group.slots.prefetch(address.home)
}

// Stores a quote, and returns the one that it replaces. If the id's group isn't enough to settle
// where the quote belongs, this changes nothing and fails, and the caller has to use `put`.
pub inline fn Table.put_quickly(edit self, id: u64, placed: Placement) -> Placement?
    fails Unsettled {
  address = @address_of(id)
  slot = S.pack(address.stem, placed) else fail Unsettled {}
  edit group = @groups[address.group]
  if group.lane_with(address.tag) is some(lane) {
    if group.slots[lane].stem() != address.stem { fail Unsettled {} }
    return replace(edit group.slots[lane], slot).placement()
  }

  if group.tags[spill_lane] != 0 or not group.fill_lane(address, slot) { fail Unsettled {} }
  @filled += 1
  none
}

pub type Unsettled {}

// Stores a quote, and returns the one that it replaces.
pub simd fn Table.put(edit self, id: u64, placed: Placement) -> Placement? {
  replaced = @remove(id)
  if @size() == 0 { @origin = id -% narrow_ids / 2 }
  if @filled > crowded_load * @groups.size { self = rebuilt<S, S>(self, @size() + @size() / 4) }
  @insert(id, placed)
  replaced
}

pub inline fn Table.remove(edit self, id: u64) -> Placement? {
  address = @address_of(id)
  edit group = @groups[address.group]
  if group.lane_with(address.tag) is some(lane) and group.slots[lane].stem() == address.stem {
    group.tags[lane] = free
    @filled -= 1
    return group.slots[lane].placement()
  }

  if group.tags[spill_lane] == 0 { none } else { @remove_spilled(id) }
}

// How far a pass over a table's quotes has got. It takes the groups first, and then what spilled.
pub type Walk {
  groups_begun: Size = 0,
  lanes_left: u64 = 0,  // The slots that it has yet to visit in the last of those groups.
  spills_done: Size = 0,
}

pub fn Table.walk(self) -> Walk { Walk {} }

// Returns the walk's next id and placement, in no useful order.
pub inline fn Table.next(self, edit walk: Walk) -> (u64, Placement)? {
  while walk.lanes_left == 0 {
    if walk.groups_begun == @groups.size { return @next_spilled(edit walk) }
    walk.lanes_left = @groups[walk.groups_begun].used_lanes()
    walk.groups_begun += 1
  }

  group = @groups[walk.groups_begun - 1]
  lane = masks.first_set_bit(walk.lanes_left)
  walk.lanes_left = masks.clear_first_set_bit(walk.lanes_left)
  slot = group.slots[lane]
  (id_of(@origin, group.tags[lane], slot.stem()), slot.placement())
}

inline fn Table.next_spilled(self, edit walk: Walk) -> (u64, Placement)? {
  at = walk.spills_done
  if at == @spilled.size { return none }
  walk.spills_done += 1
  (@spilled.key_at(at), @spilled.value_at(at))
}

// Returns the same quotes in a table that has room for `count`.
pub simd fn rebuilt<From: Slot, To: Slot>(from: Table<From>, count: Size) -> Table<To> {
  var table = Table<To>.new(count)
  table.origin = from.origin
  var walk = from.walk()
  while from.next(edit walk) is some((id, placed)) { table.insert(id, placed) }
  table
}

fn Table.remove_spilled(edit self, id: u64) -> Placement? {
  placed = try @spilled.swap_remove(id)
  edit group = @groups[@address_of(id).group]
  if group.tags[spill_lane] != countless { group.tags[spill_lane] -= 1 }
  placed
}

// Adds a quote whose id isn't in the table.
inline fn Table.insert(edit self, id: u64, placed: Placement) {
  address = @address_of(id)
  edit group = @groups[address.group]
  if S.pack(address.stem, placed) is some(slot)
      and group.lane_with(address.tag) is none
      and group.fill_lane(address, slot) {
    @filled += 1
  } else {
    if group.tags[spill_lane] != countless { group.tags[spill_lane] += 1 }
    @spilled[id] = placed
  }
}

inline fn Table.address_of(self, id: u64) -> Address {
  spot = (id *% spreader).mul_high(u64(@groups.size) * lanes)
  offset = id -% @origin
  stem = Stem(offset >> tag_bits)
  Address {
    group: spot / lanes,
    home: Lane(spot & (lanes - home_size)),
    tag: tag_of(offset, stem),
    stem,
  }
}

// Mixes the stem into an id's low bits, to tell ids apart even if those are all alike. Doing that a
// second time undoes it.
inline fn tag_of(low_bits: u64, stem: u64) -> u16 {
  u16.wrap(low_bits ^ ((stem *% spreader) >> 48)) | in_use
}

// Puts an id back together from the parts that a slot and its tag keep.
inline fn id_of(origin: u64, tag: u16, stem: u64) -> u64 {
  origin +% ((stem <<% tag_bits) | u64(tag_of(tag, stem) ^ in_use))
}

// Takes the first free slot, going round from the address's home. Returns false if there's none.
inline fn Group.fill_lane(edit self, address: Address, slot: S) -> Bool {
  choices = @lanes_with(free) & slot_lanes
  if choices == 0 { return false }
  lane = (address.home + choices.rotate_right(address.home).trailing_zeros()) % lanes
  @tags[lane] = address.tag
  @slots[lane] = slot
  true
}

inline fn Group.used_lanes(self) -> u32 { ~@lanes_with(free) & slot_lanes }

inline fn Group.lanes_with(self, tag: u16) -> u32 { masks.bitmask_x32(k => @tags[k] == tag) }

inline fn Group.lane_with(self, tag: u16) -> Int? {
  lane = @lanes_with(tag).trailing_zeros()
  if lane < slots_per_group { lane } else { none }
}
