// What a simulation found.

pub module

import ./spinsleep { Cycles, TaskId }

// Its counts of cycles are summed over all cores, and add up to `elapsed` for each core.
pub data Report {
  // When the last task finished.
  elapsed: Cycles = 0,
  work_cycles: Cycles = 0,
  idle_cycles: Cycles = 0,
  // The switches that no lock caused: a task's first, and those for time slices and pauses.
  scheduling_cycles: Cycles = 0,
  // Everything that happened, in order, if the run was asked to record it.
  events: List<Event> = [],
}

pub data Event { at: Cycles, task: TaskId, kind: EventKind }

// Each marks the start of what it names.
pub type EventKind = switch_in | switch_out | finish
