// Skips the step in which a task releases a lock that nobody else has asked for.
//
// If a task finds a lock free, and only works while it holds it, then the time of the release is
// known. The whole hold is booked at once, and the task goes on with the work after it. If another
// task asks for the lock before that time, the booking is undone, and the release gets its own
// step.

part of simulator

data Booking {
  // The step that would have released the lock.
  release: Stamp = 0,
  entered_at: Cycles = 0,
  typical_hold_before: Cycles? = none,
}

// The task has entered, and works for `cycles` from `start`. Returns false if that can't be booked.
inline fn Simulation.book(
  edit self,
  core: CoreId,
  id: TaskId,
  lock: LockId,
  start: Cycles,
  cycles: Cycles,
) -> Bool {
  unlock = @tasks[id].state.program.current()
  work = cycles + unlock.work()
  if not unlock.is_a(:unlock) or work >= @cores[core].slice_end - start or @records_events {
    return false
  }

  released_at = start + cycles
  edit simulated = @locks[lock]
  simulated.booking = Booking {
    release: @step_ends.stamp(released_at, core),
    entered_at: @now,
    typical_hold_before: simulated.mutex.typical_hold,
  }

  simulated.mutex.count_hold(released_at - @now)
  @tasks[id].state.program.pass(unlock)
  @report.work_cycles += work
  @cores[core].instruction = @tasks[id].state.program.current()
  @schedule(core, start + work, :run)
  true
}

fn Simulation.undo_booking(edit self, lock: LockId) {
  booking = replace(edit @locks[lock].booking, Booking {})
  core = @step_ends.core_of(booking.release)
  id = @cores[core].current
  @locks[lock].mutex.uncount_hold(booking.typical_hold_before)
  @take_free(id, lock, booking.entered_at)

  @tasks[id].state.program.return_to_unlock()
  unlock = @tasks[id].state.program.current()
  @report.work_cycles -= unlock.work()
  @cores[core].instruction = unlock
  @schedule(core, @step_ends.time_of(booking.release), :run)
}
