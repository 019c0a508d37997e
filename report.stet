// What a simulation found.

pub module

import unicode
import ./spinsleep { Cycles, TaskId }

// Cycles are summed over all cores. With the locks' spinning, switching and moving, those of work,
// idling and scheduling add up to `elapsed` for each core.
pub data Report {
  // In the same order as the workload's.
  locks: List<LockReport> = [],
  // When the last task finished.
  elapsed: Cycles = 0,
  work_cycles: Cycles = 0,
  idle_cycles: Cycles = 0,
  // The switches that no lock caused: a task's first, and those for time slices and pauses.
  scheduling_cycles: Cycles = 0,
  // Everything that happened, in order, if the run was asked to record it.
  events: List<Event> = [],
}

pub data LockReport {
  name: Text,
  spin_cycles: Cycles = 0,
  // The switches out and back in of waiters that slept.
  switch_cycles: Cycles = 0,
  move_cycles: Cycles = 0,
  acquisitions: Size = 0,
  // The releases that went to a waiter in the same cluster, and to one in another, even if the lock
  // was then taken over.
  near_handoffs: Size = 0,
  far_handoffs: Size = 0,
  sleeps: Size = 0,
  timeouts: Size = 0,
  // The most times that one waiter was overtaken in one wait.
  most_overtaken: u32 = 0,
  takeovers: Size = 0,
  // The most cycles from a request until its task was told to enter or timed out.
  longest_wait: Cycles = 0,
}

const headings = [
  "lock", "spinning", "switching", "moving", "taken", "near", "far", "sleeps", "timeouts",
  "overtaken", "takeovers", "longest wait",
]

// A table with a row for each lock, and then a line for the whole machine.
Report is Shown {
  fn text(self) -> Text {
    rows = [headings.map(heading => "{heading}")] + @locks.map(lock => lock.cells())
    alignments =
      List.filled_by(headings.size, column => if column == 0 { unicode.Align.left } else { :right })
    unicode.format_table(rows, alignments)
      + "{@elapsed.with_commas()} cycles elapsed. Over all cores, {@work_cycles.with_commas()} went on work, "
      + "{@scheduling_cycles.with_commas()} on scheduling and {@idle_cycles.with_commas()} idle."
  }
}

fn LockReport.cells(self) -> List<Text> {
  numbers: List<Int> = [
    @spin_cycles,
    @switch_cycles,
    @move_cycles,
    @acquisitions,
    @near_handoffs,
    @far_handoffs,
    @sleeps,
    @timeouts,
    @most_overtaken,
    @takeovers,
    @longest_wait,
  ]
  [@name] + numbers.map(number => number.with_commas())
}

pub data Event { at: Cycles, task: TaskId, kind: EventKind }

// Each marks the start of what it names. A lock is given by its position in the workload.
pub type EventKind =
  | switch_in
  | switch_out
  | finish
  | request(u32)
  // One step of spinning.
  | spin(u32)
  | sleep(u32)
  | time_out(u32)
  // With the heir that the task takes the lock from. It enters next.
  | take_over(u32, TaskId)
  | enter(u32)
  // With the waiter that the lock was handed to, if there was one.
  | release(u32, TaskId?)
