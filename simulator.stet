// Runs a workload on a simulated multiprocessor. The same workload always gives the same report.
//
// Each core takes one step at a time, which can't be interrupted, and says how many cycles it
// lasts. The core whose step ends first goes next. At a tie, timers go first, and then the lowest
// core.
//
// That's the model, which tests/plain_simulator.tests follows to the letter. Here, a step only
// waits for its turn if it reads or changes something that another core can, and the rest are
// worked out ahead. spinners.stet does that for spinning, and bookings.stet for holds that nobody
// contends. A run that records events also takes each step that makes one, so that they come in
// order.

pub module

part bookings, locking, spinners, proofs/simulator

import ./agenda { Agenda }
import ./program { Instruction, LockId, Program }
import ./report { Event, EventKind, LockReport, Report }
import ./spinsleep { Ceiling, Cycles, Mutex, Policy, Task, TaskId, spins_until_cutoff }
import ./task { Ticket }
import ./timeline { CoreId, Stamp, Timeline, no_step }
import ./workload { Lock, Machine, Problem, Workload }

type Core {
  next: Next = :idle,
  // The task that has the core. It means nothing if the core is idle or about to dispatch.
  current: TaskId = 0,
  // What that task runs at its next step, if `next` is `:run`.
  instruction: Instruction = Instruction.blank(),
  // When its time slice ends, or the horizon if that's sooner.
  slice_end: Cycles = 0,
  idle_since: Cycles = 0,
  ready: Deque<TaskId> = Deque(),
  // It only means something if `next` is `:end_spell`.
  spell: Spell = Spell {},
}

// What a core does when its step ends.
type Next =
  // Its task runs `instruction`, before the end of its time slice.
  | run
  // Its task may be at the end of a time slice, waiting for a lock, or partway through some work.
  | resume
  // Its task is spinning until then, unless the spell is cut short. Then it resumes.
  | end_spell
  | dispatch
  // It has nothing to run, though it may be switching its last task out until `idle_since`.
  | idle

// The scheduler's part of a task's record.
type Thread {
  core: CoreId,
  program: Program,
  work_left: Cycles = 0,
  // The lock that it's asked for, until it enters or times out.
  request: LockId? = none,
  requested_at: Cycles = 0,
  // Whether it's waiting to be woken.
  is_asleep: Bool = false,
  // The lock that it got most recently, of those that it still owns.
  innermost: LockId? = none,
}

type Simulation {
  machine: Machine,
  now: Cycles = 0,
  // The clock stops short of this, so that a total over all cores can't overflow.
  horizon: Cycles,
  cores: List<Core>,
  tasks: List<Task<Thread>>,
  locks: List<SimulatedLock>,
  // When each core's step ends, and when each task's timer fires.
  step_ends: Timeline,
  timers: Agenda,
  // The first timer goes before any step whose stamp is this or later.
  first_timer: Stamp = no_step,
  // The steps before this have ended, including those that were skipped. It isn't always just after
  // the present step, since a switch may take no time, and so start a lower core on the same cycle.
  frontier: Stamp = 0,
  records_events: Bool,
  switches: Int = 0,
  report: Report = Report {},
}
  // A task holds a lock either as the mutex's owner or by a booking, and never both at once.
  claim every lock in @locks { lock.mutex.owner is none or not lock.is_booked(@frontier) }
  // A lock's list of spinners has just the cores that are in a spell on it.
  claim every id, core in @cores {
    if core.next is :end_spell {
      core.spell.lock < @locks.size
        and @locks[core.spell.lock].spinners.get(core.spell.place) is some(listed)
        and listed == id
    }
  }
  claim every id, lock in @locks {
    every place, core in lock.spinners {
      core < @cores.size
        and @cores[core].next is :end_spell
        and @cores[core].spell.lock == id
        and @cores[core].spell.place == place
        and lock.ceiling.covers(lock.mutex, @tasks, @cores[core].spell.ticket)
    }
  }
  // `switch_out` relies on this to find every spinner that has to stop.
  claim lists_owned_locks(@tasks, @locks)
  // So all that the mutex claims of order and overtakes holds in a simulation too.
  claim every id, lock in @locks { lock.mutex.id == id and lock.mutex.is_sound(@tasks) }
  claim every method {
    if succeeds { @keeps_spells_right(old self) }
  }
  claim every method except [run_to_end, advance, step_core, run_instruction, release] {
    @keeps_holds_of(old self)
  }

pub fn run(workload: Workload, record_events: Bool = false) -> Report fails Problem {
  var simulation = Simulation.new(workload, record_events)
  simulation.start_tasks()
  simulation.run_to_end()
  simulation.into_report()
}

fn Simulation.new(workload: Workload, records_events: Bool) -> Simulation fails Problem {
  machine = workload.machine
  var tasks = List<Task<Thread>>()
  tasks.reserve_exact(workload.scripts.size)
  for id, program in take program.compile(workload) {
    invariant every task in tasks { task.tied_to() is none and task.state.innermost is none }

    core = CoreId(workload.scripts[id].core)
    tasks.push(Task.new(Thread { core, program }, machine.cluster_of(core)))
  }

  var locks = List<SimulatedLock>()
  for id, lock in workload.locks {
    invariant locks.size == id
    invariant every position, made in locks {
      made.mutex.id == position
        and made.mutex.owner is none
        and made.spinners.is_empty()
        and made.mutex.is_sound(tasks)
    }

    locks.push(SimulatedLock.new(LockId(id), lock, machine))
  }

  Simulation {
    machine,
    horizon: (agenda.unset - 1) / machine.cores(),
    cores: List.filled(machine.cores(), Core {}),
    step_ends: Timeline.new(machine.cores()),
    timers: Agenda.new(tasks.size),
    tasks,
    locks,
    records_events,
  }
}

fn Simulation.start_tasks(edit self) fails Problem {
  for id in 0..@tasks.size { @start(TaskId(id)) }
}

fn Simulation.run_to_end(edit self) fails Problem {
  proved require @are_all_spells_right()

  while @advance() {
    // Between any two steps, no core is in a spell on a lock whose owner is off its core.
    invariant @are_all_spells_right()
  }
}

// Moves the clock to the next thing that happens, and does it. Returns false if there's nothing.
inline fn Simulation.advance(edit self) -> Bool fails Problem {
  proved require @are_all_spells_right()

  stamp = @step_ends.earliest()
  if stamp < @first_timer {
    @now = @step_ends.time_of(stamp)
    @frontier = max(@frontier, stamp + 1)
    @step_core(@step_ends.core_of(stamp))
    return true
  }

  if @first_timer == no_step { return false }
  @fire_timer()
  true
}

fn Simulation.into_report(take self) -> Report fails Problem {
  var stuck = List<TaskId>()
  for id, task in @tasks {
    if task.waiting_for() is not none { stuck.push(TaskId(id)) }
  }

  if not stuck.is_empty() { fail :deadlock(stuck) }

  var report = take @report
  report.elapsed = @now
  for core in @cores { report.idle_cycles += @now - core.idle_since }

  // A lock pays for both switches of each sleep, and the scheduler for the rest.
  report.scheduling_cycles = @switches * @machine.switch_cost
  for lock in @locks {
    switch_cycles = 2 * lock.totals.sleeps * @machine.switch_cost
    report.locks.push(LockReport { ..lock.totals, switch_cycles })
    report.scheduling_cycles -= switch_cycles
  }

  report
}

fn Simulation.record(edit self, task: TaskId, kind: EventKind) {
  if @records_events { @report.events.push(Event { at: @now, task, kind }) }
}

// When a step of this length ends, if it starts at `start`.
inline fn Simulation.end_of(self, start: Cycles, cycles: Cycles) -> Cycles fails Problem {
  if cycles >= @horizon - start { fail :too_long }
  start + cycles
}

// Whether a step that this core was given on an earlier cycle, to end at this time, has ended.
inline fn Simulation.has_passed(self, at: Cycles, core: CoreId) -> Bool {
  @step_ends.stamp(at, core) < @frontier
}

inline fn Simulation.schedule(edit self, core: CoreId, at: Cycles, next: Next) {
  require @cores[core].next is not :end_spell
  proved require next is not :end_spell

  @cores[core].next = next
  @step_ends.set(core, at)
}

// The timers

// A pause that ends past the horizon fails the run when its timer fires.
fn Simulation.set_timer(edit self, id: TaskId, delay: Cycles) {
  at = @now + min(delay, @horizon - @now)
  @timers.set(id, at)
  @first_timer = min(@first_timer, @step_ends.stamp(at, 0))
}

fn Simulation.cancel_timer(edit self, id: TaskId) {
  @timers.cancel(id)
  at = @timers.earliest().at
  @first_timer = if at == agenda.unset { no_step } else { @step_ends.stamp(at, 0) }
}

fn Simulation.fire_timer(edit self) fails Problem {
  timer = @timers.earliest()
  if timer.at >= @horizon { fail :too_long }
  @now = timer.at
  @frontier = max(@frontier, @first_timer)
  @cancel_timer(timer.slot)
  if @tasks[timer.slot].state.request is some(lock) {
    if @is_in_spell(timer.slot) { @cut_spell(@tasks[timer.slot].state.core) }
    @time_out(timer.slot, lock)
  }

  @wake(timer.slot)
}

// The scheduler

inline fn Simulation.step_core(edit self, core: CoreId) fails Problem {
  proved require @frontier > 0, @are_all_spells_right()

  // The commonest case is tested first, which is quicker than a `match`.
  next = @cores[core].next
  if next is :run { return @run_instruction(core) }
  if next is :dispatch { return @dispatch(core) }
  if next is :end_spell { @leave_spinners(core) }
  @resume(core)
}

fn Simulation.resume(edit self, core: CoreId) fails Problem {
  proved require @are_all_spells_right()

  id = @cores[core].current
  if @now >= @cores[core].slice_end {
    if not @cores[core].ready.is_empty() {
      @cores[core].ready.push_back(id)
      return @switch_out(core, id)
    }

    @start_slice(core, @now)
  }

  lock = @tasks[id].state.request else return @resume_work(core, id, @now)
  if @locks[lock].mutex.owner == id {
    @inherit(core, id, lock, @now)
  } else {
    @poll(core, id, lock)
  }
}

fn Simulation.start_slice(edit self, core: CoreId, at: Cycles) {
  @cores[core].slice_end = at + min(@machine.time_slice, @horizon - at)
}

fn Simulation.start(edit self, id: TaskId) fails Problem {
  core = @tasks[id].state.core
  if @cores[core].next is :idle { @switch_in(core, id) } else { @cores[core].ready.push_back(id) }
}

// If the task is asleep, puts it in line for its core, and starts it at once if that's idle.
fn Simulation.wake(edit self, id: TaskId) fails Problem {
  if not replace(edit @tasks[id].state.is_asleep, false) { return }
  core = @tasks[id].state.core
  if @cores[core].next is not :idle { return @cores[core].ready.push_back(id) }

  idle_since = @cores[core].idle_since
  if not @has_passed(idle_since, core) {
    @cores[core].ready.push_back(id)
    return @schedule(core, idle_since, :dispatch)
  }

  @report.idle_cycles += @now - idle_since
  @switch_in(core, id)
}

// Gives an empty core to the next task in line, or lets it idle.
fn Simulation.dispatch(edit self, core: CoreId) fails Problem {
  if @cores[core].ready.pop_front() is some(id) {
    @switch_in(core, id)
  } else {
    @go_idle(core, @now)
  }
}

inline fn Simulation.go_idle(edit self, core: CoreId, at: Cycles) {
  require @cores[core].next is not :end_spell

  @cores[core].next = :idle
  @cores[core].idle_since = at
  @step_ends.cancel(core)
}

// The task's first step begins when the switch ends, and is worked out now if it can be.
fn Simulation.switch_in(edit self, core: CoreId, id: TaskId) fails Problem {
  @record(id, :switch_in)
  @switches += 1
  at = @end_of(@now, @machine.switch_cost)
  @tasks[id].is_running = true
  @cores[core].current = id
  @start_slice(core, at)
  @tasks[id].state.program.prefetch()
  lock = @tasks[id].state.request else return @resume_work(core, id, at)
  if not @records_events {
    if @locks[lock].mutex.owner == id { return @inherit(core, id, lock, at) }
    if at > @now and @locks[lock].mutex.spin_from(edit @tasks, id, at) {
      return @start_spell(core, id, lock, at)
    }
  }

  @schedule(core, at, :resume)
}

fn Simulation.switch_out(edit self, core: CoreId, id: TaskId) fails Problem {
  // All that's claimed of spinners goes by this mark.
  claim id < @tasks.size and not @tasks[id].is_running

  @record(id, :switch_out)
  @switches += 1
  @tasks[id].is_running = false

  // Spinners stop by their next step once the owner is taken off its core.
  var owned = @tasks[id].state.innermost
  while owned is some(lock) {
    invariant stays_with(id, owned, @locks)
    invariant every other in 0..@locks.size {
      if (old self).are_spells_right(other) {
        @are_spells_right(other)
          or (@locks[other].mutex.owner == id and leads_to(other, owned, @locks))
      }
    }

    @interrupt_all(lock)
    owned = @locks[lock].outer
  }

  // With nobody in line, the end of the switch needs no step, unless `wake` finds that it does.
  at = @end_of(@now, @machine.switch_cost)
  if @cores[core].ready.is_empty() and at > @now {
    @go_idle(core, at)
  } else {
    @schedule(core, at, :dispatch)
  }
}

fn Simulation.sleep(edit self, core: CoreId, id: TaskId) fails Problem {
  @tasks[id].state.is_asleep = true
  @switch_out(core, id)
}

// The tasks

inline fn Simulation.run_instruction(edit self, core: CoreId) fails Problem {
  proved require @frontier > 0, @are_all_spells_right()

  id = @cores[core].current
  instruction = @cores[core].instruction
  if instruction.is_a(:lock) | instruction.is_a(:lock_within) {
    @request(core, id, instruction)
  } else if instruction.is_a(:unlock) {
    @release(core, id, instruction)
  } else if instruction.is_local() {
    // Only a booking stops at one of these.
    @resume_work(core, id, @now)
  } else if instruction.is_a(:pause) {
    @set_timer(id, @tasks[id].state.program.pass_pause())
    @tasks[id].state.work_left = instruction.work()
    @sleep(core, id)
  } else {
    if @tasks[id].state.innermost is not none { panic("a script's sections end before it does") }
    @record(id, :finish)
    @tasks[id].is_running = false
    @dispatch(core)
  }
}

fn Simulation.resume_work(edit self, core: CoreId, id: TaskId, at: Cycles) fails Problem {
  @work(core, id, at, replace(edit @tasks[id].state.work_left, 0))
}

// Works for this long from `start`, and goes on through the task's local instructions. Nothing that
// another core does can change any of that, so it's all one step, unless the time slice ends first.
inline fn Simulation.work(edit self, core: CoreId, id: TaskId, start: Cycles, cycles: Cycles)
    fails Problem {
  slice_end = @cores[core].slice_end
  var at = start, left = cycles
  while left < slice_end - at {
    at += left
    instruction = @tasks[id].state.program.current()
    if not instruction.is_local() {
      @report.work_cycles += at - start
      @cores[core].instruction = instruction
      return @schedule(core, at, :run)
    }

    left = @tasks[id].state.program.run_local()
  }

  // Work that has begun is always finished, so this needn't wait for its last time slice.
  if left >= @horizon - at { fail :too_long }

  // A move of data may have overrun the slice already.
  done = max(slice_end - at, 0)
  at += done
  @tasks[id].state.work_left = left - done
  @report.work_cycles += at - start
  @schedule(core, at, :resume)
}
