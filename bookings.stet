// Skips the step in which a task releases a lock that nobody else has asked for.
//
// If a task finds a lock free, and only works while it holds it, then the time of the release is
// known. The whole hold is booked at once, and the task goes on with the work after it. If another
// task asks for the lock before that time, the booking is undone, and the release gets its own
// step.

part of simulator

data Booking {
  // The step that would have released the lock.
  release: Stamp = 0,
  entered_at: Cycles = 0,
  typical_hold_before: Cycles? = none,
}

// Whether the step that would have released the lock is still to come.
spec fn SimulatedLock.is_booked(self, frontier: Stamp) -> Bool { @booking.release >= frontier }

// Whether nobody holds the lock, in either way.
spec fn Simulation.is_free(self, lock: LockId) -> Bool {
  lock < @locks.size and @locks[lock].mutex.owner is none and not @locks[lock].is_booked(@frontier)
}

// Whether every lock that was held then still has that owner or booking, or an owner in its place.
// An heir that may still be taken over from doesn't yet hold its lock.
spec fn Simulation.keeps_holds_of(self, before: Simulation) -> Bool {
  @locks.size == before.locks.size and every id, was in before.locks {
    lock = @locks[id]
    (was.mutex.owner is none or lock.mutex.owner is not none)
      and (was.mutex.owner is none
        or was.mutex.is_open_to_takeover()
        or (lock.mutex.owner == was.mutex.owner and not lock.mutex.is_open_to_takeover()))
      and (not was.is_booked(before.frontier)
        or lock.booking == was.booking
        or lock.mutex.owner is not none)
  }
}

// The task has entered, and works for `cycles` from `start`. Returns false if that can't be booked.
inline fn Simulation.book(
  edit self,
  core: CoreId,
  id: TaskId,
  lock: LockId,
  start: Cycles,
  cycles: Cycles,
) -> Bool {
  proved require @is_free(lock)

  claim if result {
    @locks[lock].booking.release == @step_ends.stamp(start + cycles, core)
  }

  claim if not result { identical(self, old self) }

  unlock = @tasks[id].state.program.current()
  work = cycles + unlock.work()
  if not unlock.is_a(:unlock) or work >= @cores[core].slice_end - start or @records_events {
    return false
  }

  released_at = start + cycles
  edit simulated = @locks[lock]
  simulated.booking = Booking {
    release: @step_ends.stamp(released_at, core),
    entered_at: @now,
    typical_hold_before: simulated.mutex.typical_hold,
  }

  simulated.mutex.count_hold(released_at - @now)
  @tasks[id].state.program.pass(unlock)
  @report.work_cycles += work
  @cores[core].instruction = @tasks[id].state.program.current()
  @schedule(core, start + work, :run)
  true
}

fn Simulation.undo_booking(edit self, lock: LockId) {
  proved require @frontier > 0, lock < @locks.size, @locks[lock].is_booked(@frontier)

  // The task on the core that booked the lock is now its owner, as of when it entered.
  spec undone = (old @locks)[lock].booking
  claim @locks[lock].mutex.owner == @cores[@step_ends.core_of(undone.release)].current
  claim @locks[lock].mutex.typical_hold == undone.typical_hold_before

  booking = replace(edit @locks[lock].booking, Booking {})
  core = @step_ends.core_of(booking.release)
  id = @cores[core].current
  @locks[lock].mutex.uncount_hold(booking.typical_hold_before)
  @take_free(id, lock, booking.entered_at)

  @tasks[id].state.program.return_to_unlock()
  unlock = @tasks[id].state.program.current()
  @report.work_cycles -= unlock.work()
  @cores[core].instruction = unlock
  @schedule(core, @step_ends.time_of(booking.release), :run)
}
