// Plays bursts of a million quotes from each of eight sources, and checks that the desk holds
// little once they have gone. The benchmark shows what that comes to in resident memory.

import ../bench/bursts { Way, check_ladders, play }
import ../bench/memory { counted, memory_left }

fn main() {
  for way in Way.all {
    counted(() => {
      before = memory_left()
      desk = play(way)
      held = before - memory_left()
      check_ladders(desk, way)

      Console.print("{way.name}: the desk holds {held} bytes")
      if held >= 1_000_000 { panic("eight quotes should take less than a megabyte") }
    })
  }
}
