// Plays bursts of a million quotes from each of eight sources, and checks that the desk holds
// little once they have gone. The benchmark shows what that comes to in resident memory.

import runtime
import tasks
import ../bench/bursts { Way, check_ladders, play }

fn memory_left() -> Int {
  runtime.read(:memory_left) else panic("the task has a limit")
}

fn main() {
  for way in Way.all {
    held = tasks.isolated(limits: tasks.Limits { memory: 1 << 30 }, () => {
      before = memory_left()
      desk = play(way)
      after = memory_left()
      check_ladders(desk, way)
      before - after
    })

    Console.print("{way.name}: the desk holds {held} bytes")
    if held >= 1_000_000 { panic("eight quotes should take less than a megabyte") }
  }
}
