// Skips the steps of spinning, which would otherwise be most of a simulation's steps.
//
// A spinner's poll changes nothing so long as it's told to go on. So its core is given one long
// step, a spell, which ends at the first poll that a cutoff or the end of its time slice could
// affect. Only four other things can change the answer, and each cuts the spell short at the next
// poll that's due: a waiter joins the queue, a waiter times out, the owner leaves its core, or the
// lock is released. It's always safe to cut a spell short, since the poll that ends it is real.

part of simulator

data Spell {
  lock: LockId = 0,
  // The core's position among the lock's spinners.
  place: Size = 0,
  ticket: Ticket = Ticket {},
  start: Cycles = 0,
  end: Cycles = 0,
}

// A release only lengthens a forecast if the overtakes left have risen or run out, or the lock has
// gone where the near waiters didn't foresee. That's to another cluster, or to a favorite, which
// may use up an overtake without moving them up. `had_left` is the overtakes that were left before
// it.
inline fn SimulatedLock.raise_ceiling_after_release(
  edit self,
  tasks: [Task<Thread>],
  releaser: TaskId,
  had_left: u32,
) {
  is_foreseen = @mutex.owner is some(heir)
    and tasks[heir].cluster == tasks[releaser].cluster
    and @favorite != heir
  left = @mutex.overtakes_left()
  @ceiling.raise_unless(is_foreseen & (min(had_left, 1) <= left) & (left <= had_left))
}

// A timeout leaves the lock where it is. So it only lengthens a forecast if it leaves more
// overtakes, which a far spinner expects if it has spun out.
inline fn SimulatedLock.raise_ceiling_after_timeout(edit self, had_left: u32) {
  @ceiling.raise_unless(@mutex.overtakes_left() <= had_left)
}

// Whether the lock's owner is running, and the forecast is brief, for each core in a spell on it.
spec fn Simulation.are_spells_right(self, lock: Int) -> Bool {
  0 <= lock < @locks.size and every core in @locks[lock].spinners {
    mutex = @locks[lock].mutex
    mutex.owner is some(owner)
      and owner < @tasks.size
      and @tasks[owner].is_running
      and core < @cores.size
      and mutex.is_forecast_brief(@tasks, @cores[core].spell.ticket)
  }
}

spec fn Simulation.are_all_spells_right(self) -> Bool {
  every lock in 0..@locks.size { @are_spells_right(lock) }
}

spec fn Simulation.keeps_spells_right(self, before: Simulation) -> Bool {
  @locks.size == before.locks.size and every lock in 0..@locks.size {
    if before.are_spells_right(lock) { @are_spells_right(lock) }
  }
}

// Whether the mutex has told this task to spin, and would now.
spec fn Simulation.is_told_to_spin(self, id: TaskId, lock: LockId) -> Bool {
  lock < @locks.size and @locks[lock].mutex.is_told_to_spin(@tasks, id, @now)
}

inline fn Simulation.spin(edit self, core: CoreId, id: TaskId, lock: LockId) fails Problem {
  proved require @is_told_to_spin(id, lock)

  // A run without events never spins a poll at a time.
  claim if succeeds and not @records_events { @cores[core].next is :end_spell }

  if not @records_events { return @start_spell(core, id, lock, @now) }

  @record(id, :spin(lock))
  @schedule(core, @end_of(@now, @machine.spin_step), :resume)
  @locks[lock].totals.spin_cycles += @machine.spin_step
}

// The waiter's first poll is at `start`, which is later than now if it's still being switched in.
inline fn Simulation.start_spell(edit self, core: CoreId, id: TaskId, lock: LockId, start: Cycles)
    fails Problem {
  require @cores[core].next is not :end_spell
  proved require lock < @locks.size and @locks[lock].mutex.is_told_to_spin(@tasks, id, start)

  // The spell is a whole number of steps, and as things stand, each poll in it would say to go on.
  claim if succeeds {
    spell = @cores[core].spell
    @cores[core].next is :end_spell
      and spell.lock == lock
      and spell.ticket == @tasks[id].ticket()
      and spell.start == start
      and (spell.end - start) % @machine.spin_step == 0
      and every at in start..=spell.end - @machine.spin_step {
        @locks[lock].mutex.should_spin(@tasks, id, at)
      }
  }

  // And it lasts until a cutoff or the end of the time slice, unless the horizon is too near.
  claim if succeeds {
    end = @cores[core].spell.end
    end >= min(@locks[lock].mutex.cutoff(@tasks[id], start), @cores[core].slice_end)
      or end + @machine.spin_step >= @horizon
  }

  step = @machine.spin_step
  span = min(@locks[lock].mutex.time_to_cutoff(@tasks[id], start), @cores[core].slice_end - start)
  last_sure_poll = start + (span - 1) / step * step

  // A step that passes the horizon is only a problem if the spinner gets that far.
  stops_short = step >= @horizon - last_sure_poll and last_sure_poll > @now
  end = if stops_short { last_sure_poll } else { @end_of(last_sure_poll, step) }

  edit simulated = @locks[lock]
  ticket = @tasks[id].ticket()
  @cores[core].spell = Spell { lock, place: simulated.spinners.size, ticket, start, end }
  simulated.spinners.push(core)
  simulated.ceiling.cover(simulated.mutex, @tasks, ticket)
  simulated.totals.spin_cycles += end - start
  @cores[core].next = :end_spell
  @step_ends.set(core, end)

  // This is why the polls can be skipped.
  prove every at in start..=end - step { @locks[lock].mutex.should_spin(@tasks, id, at) } by {
    // Each poll that's skipped comes before the cutoff. The lemma also covers what may change
    // first.
    spins_until_cutoff(@locks[lock].mutex, @tasks, start, @locks[lock].mutex, @tasks, at, id)
  }
}

inline fn Simulation.leave_spinners(edit self, core: CoreId) {
  proved require core < @cores.size and @cores[core].next is :end_spell

  Spell { lock, place, .. } = @cores[core].spell
  @cores[core].next = :resume
  edit spinners = @locks[lock].spinners
  @cores[spinners[spinners.size - 1]].spell.place = place
  spinners.swap_remove(place)
}

// Returns the time of the next poll that's due, and takes back the spell's cycles after that.
inline fn Simulation.stop_spell(edit self, core: CoreId) -> Cycles {
  proved require core < @cores.size and @cores[core].next is :end_spell

  // It's one of the spell's polls, at most a step away, and isn't one that has been made already.
  spec spell = (old @cores)[core].spell
  claim (spell.end - result) % @machine.spin_step == 0
  claim result <= max(@now, spell.start) + @machine.spin_step
  claim if spell.end > @now and spell.end >= spell.start {
    max(@now, spell.start) <= result <= spell.end and (result > @now or not @has_passed(@now, core))
  }

  Spell { lock, start, end, .. } = @cores[core].spell
  soonest = max(@now + Int(@has_passed(@now, core)), start)
  unspun = (end - soonest) / @machine.spin_step * @machine.spin_step
  @locks[lock].totals.spin_cycles -= unspun
  @leave_spinners(core)
  end - unspun
}

fn Simulation.cut_spell(edit self, core: CoreId) {
  proved require core < @cores.size and @cores[core].next is :end_spell

  // The spinner makes a real poll by its next step.
  claim Simulation.schedule(core: core, next: :resume) called
  claim before Simulation.schedule(_, _, at, _) {
    at <= max(old @now, (old @cores)[core].spell.start) + old @machine.spin_step
  }

  @schedule(core, @stop_spell(core), :resume)
}

inline fn Simulation.is_in_spell(self, id: TaskId) -> Bool {
  core = @cores[@tasks[id].state.core]
  (core.next is :end_spell) & (core.current == id)
}

inline fn Simulation.interrupt_all(edit self, lock: LockId) {
  claim @locks[lock].spinners.is_empty()

  while @locks[lock].spinners.last() is some(core) { @cut_spell(core) }
}

// After a waiter has joined or left, interrupts the spinners whose new forecasts would stop them.
inline fn Simulation.interrupt_doubtful(edit self, lock: LockId) {
  claim every core in @locks[lock].spinners {
    @locks[lock].mutex.is_forecast_brief(@tasks, @cores[core].spell.ticket)
  }

  most_holds = @locks[lock].ceiling.most_holds_for_now
  if @locks[lock].mutex.is_worth_spinning_through(most_holds) { return }

  var ceiling = Ceiling {}
  for place in reverse 0..@locks[lock].spinners.size {
    invariant every at, core in @locks[lock].spinners {
      if at >= place {
        ceiling.covers(@locks[lock].mutex, @tasks, @cores[core].spell.ticket)
          and @locks[lock].mutex.is_forecast_brief(@tasks, @cores[core].spell.ticket)
      }
    }

    core = @locks[lock].spinners[place]
    ticket = @cores[core].spell.ticket
    if @locks[lock].mutex.is_worth_spinning(@tasks, ticket) {
      ceiling.cover(@locks[lock].mutex, @tasks, ticket)
    } else {
      @cut_spell(core)
    }
  }

  @locks[lock].ceiling = ceiling
}
