// Where a table's claims look for a quote.

part of table

spec fn Table.in_slot(self, id: u64) -> Placement? {
  if @groups.get(group_for(id, @groups.size)) is some(group)
      and group.slot_with(tag_for(id, @origin)) is some(slot)
      and slot.stem() == stem_for(id, @origin) {
    slot.placement()
  } else {
    none
  }
}

spec fn Group.slot_with(self, tag: u16) -> S? {
  if tag != free and @tags[..slots_per_group].find(tag) is some(lane) { @slots[lane] } else { none }
}

spec fn Table.is_ahead(self, walk: Walk, id: u64) -> Bool {
  if @spilled.position(id) is some(at) { return at >= walk.spills_done }
  index = group_for(id, @groups.size)
  if index != walk.groups_begun - 1 { return index >= walk.groups_begun }
  group = @groups.get(index) else return false
  group.tags[..slots_per_group].find(tag_for(id, @origin)) is some(lane)
    and has_bit(walk.lanes_left, lane)
}

spec fn spills_from(spilled: Map<u64, Placement>, index: Int, group_count: Size) -> Int {
  spilled.entry_list().count(entry => group_for(entry.key, group_count) == index)
}

spec fn is_address(
  id: u64,
  origin: u64,
  group_count: Size,
  index: Int,
  tag: u16,
  stem: u64,
) -> Bool {
  group_for(id, group_count) == index
    and tag_for(id, origin) == tag
    and stem_for(id, origin) == stem
}

// These three are the parts of an id's address. Few proofs need their arithmetic, so it's opaque.
spec fn group_for(id: u64, group_count: Size) -> Int {
  opaque
  (id *% spreader).mul_high(u64(group_count * lanes)) / lanes
}

spec fn stem_for(id: u64, origin: u64) -> u64 {
  opaque
  (id -% origin) >> tag_bits
}

spec fn tag_for(id: u64, origin: u64) -> u16 {
  opaque

  claim result != free

  tag_of(id -% origin, stem_for(id, origin))
}

// No two ids have the same tag and stem.
proof fn id_is_kept(id: u64, origin: u64) {
  about tag_for(id, origin)
  claim id_of(origin, tag_for(id, origin), stem_for(id, origin)) == id
}
