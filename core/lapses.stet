// When one source's quotes lapse, by id and in order of time.

import sorted { SortedMap }
import ./peak { Peak }

// This many lapse times take some 20 KB, which isn't worth giving back.
const few_lapses = 256

pub data Lapse { time: Int, id: u64 }

// It takes just one word while no quote has a lapse time.
pub type Lapses { index: Box<Index>? = none }

type Index { by_id: Map<u64, Int>, by_time: SortedMap<(Int, u64), ()>, peak: Peak = Peak() }
  claim @by_time.is_valid()
  claim every id, time in @by_id { @by_time.has((time, id)) }
  claim every entry in @by_time.entries() { @by_id.get(entry.key.1) == entry.key.0 }

pub spec fn Lapses.time_of(self, id: u64) -> Int? {
  if @index is some(index) { index.by_id.get(id) } else { none }
}

pub fn Lapses.new() -> Lapses {
  claim every id: u64 { result.time_of(id) is none }

  Lapses {}
}

pub inline fn Lapses.is_empty(self) -> Bool {
  claim if result {
    every id: u64 { @time_of(id) is none }
  }

  @index is none
}

// Returns the earliest lapse, and the one with the lowest id if they tie.
pub inline fn Lapses.first(self) -> Lapse? {
  claim if result is some(first) { @time_of(first.id) == first.time }
  claim every other: u64 {
    if @time_of(other) is some(until) {
      result is some(first) and (first.time < until or (first.time == until and first.id <= other))
    }
  }

  (time, id) = (try (try @index).by_time.first()).key
  Lapse { time, id }
}

// Gives the id this lapse time, in place of any that it had.
pub fn Lapses.put(edit self, id: u64, time: Int) {
  claim every other: u64 {
    @time_of(other) == if other == id { some(time) } else { (old self).time_of(other) }
  }

  var index = @index.take() else Box.of(Index { by_id: Map(), by_time: SortedMap.new() })
  index.put(id, time)
  @index = index
}

pub fn Lapses.remove(edit self, id: u64) {
  claim every other: u64 {
    @time_of(other) == if other == id { none } else { (old self).time_of(other) }
  }

  edit index = @index else return
  index.remove(id)
  if index.by_id.is_empty() { @index = none }
}

fn Index.put(edit self, id: u64, time: Int) {
  if @by_id.put(id, time) is some(replaced) { _ = @by_time.remove((replaced, id)) }
  _ = @by_time.put((time, id), ())
}

fn Index.remove(edit self, id: u64) {
  time = @by_id.swap_remove(id) else return
  _ = @by_time.remove((time, id))
  @peak.record(@by_id.size)
  if @peak.should_shrink(@by_id.size, few_lapses) {
    @by_time = copy @by_time  // It has no `shrink_to_fit`, but a copy has no spare room.
    @by_id.shrink_to_fit()
    @peak = @peak.restarted(@by_id.size)
  }
}
