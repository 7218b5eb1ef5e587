import ./slots { Narrow, Wide }

fn numbered(n: u64) -> Placement { Placement { book: 0, key: 0, tonnes: u32(n) } }

test "a full group spills, and finds its quotes again" {
  var table = Table<Narrow>.new(0)
  for id in u64(0)..40 { table.insert(id, numbered(id)) }
  expect table.size() == 40 and table.spilled.size == 40 - slots_per_group

  // A free slot mustn't give a spilled quote a second place.
  expect table.remove(0) == numbered(0)
  expect table.put_quickly(39, numbered(99)) fails Unsettled {}
  expect table.put(39, numbered(39)) == numbered(39) and table.groups.size > 1
  for id in u64(1)..40 { expect table.remove(id) == numbered(id) }
  expect table.size() == 0 and table.groups.all(group => group.tags == [free; lanes])
}

test "ids with the same tag are told apart" {
  var table = Table<Wide>.new(0)
  twin = (u64(1) << tag_bits) | u64(tag_of(7, 1) ^ in_use)
  expect table.address_of(twin).tag == table.address_of(7).tag
  expect table.put_quickly(7, numbered(1)) is none and table.remove(twin) is none
  expect table.put_quickly(twin, numbered(2)) fails Unsettled {}
  expect table.put(twin, numbered(2)) is none
  expect table.remove(7) == numbered(1) and table.remove(twin) == numbered(2)
}

test "a spill count that has overflowed loses nothing" {
  var table = Table<Narrow>.new(0)
  for id in u64(0)..70_000 { table.insert(id, numbered(id)) }
  for id in u64(0)..70_000 { expect table.remove(id) == numbered(id) }
}

test "a spill count is never mistaken for a tag" (id: u64) {
  var table = Table<Wide>.new(0)
  table.groups[0].tags[spill_lane] = table.address_of(id).tag
  expect table.remove(id) is none
}

test "an id takes a slot in its home if one is free" (id: u64) {
  var table = Table<Wide>.new(0)
  table.insert(id, numbered(1))
  address = table.address_of(id)
  expect table.groups[0].lane_with(address.tag) == address.home
}
