// All the prices that one source quotes on one side of a route. The best eight are in a ladder, and
// the rest wait in reserve.

import ./ladder { Ladder, SortKey, depth, vacant }
import ./reserve { Level, Reserve }

// The reserve is empty unless `top` is full, and all of its keys come after those in `top`.
pub type Levels { pub readonly top: Ladder = Ladder {}, reserve: Reserve = Reserve() }

pub fn Levels.new() -> Levels { Levels {} }

pub fn Levels.is_empty(self) -> Bool { @top.keys[0] == vacant }

pub inline fn Levels.prefetch_reserve(self) { @reserve.prefetch() }

pub inline fn Levels.add(edit self, key: SortKey, tonnes: Int) {
  at = @top.place_of(key) else return @reserve.add(key, tonnes)
  if @top.keys[at] == key {
    @top.tonnes[at] += tonnes
    return
  }

  if SortKey.of(@top.keys[depth - 1]) is some(last) {
    @reserve.push_best(Level { key: last, tonnes: @top.tonnes[depth - 1] })
  }

  @top.open(at, key, tonnes)
}

// Takes away tonnage that was added before.
pub inline fn Levels.subtract(edit self, key: SortKey, tonnes: Int) {
  at = @top.place_of(key) else return @reserve.subtract(key, tonnes)
  @top.tonnes[at] -= tonnes
  if @top.tonnes[at] > 0 { return }

  if @reserve.pop_best() is some(next) {
    @top.close(at, next.key, next.tonnes)
  } else {
    @top.close(at, vacant, 0)
  }
}
