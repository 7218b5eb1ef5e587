// Counts the memory that a desk holds, for the tests and the scripts.

import runtime
import tasks

// Runs `work` in a task whose memory is counted, so that it can call `memory_left`.
pub fn counted(work: concurrent fn()) {
  tasks.isolated(limits: tasks.Limits { memory: 1 << 30 }, work)
}

pub fn memory_left() -> Int {
  runtime.read(:memory_left) else panic("the task has a limit")
}
