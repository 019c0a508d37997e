// Runs a workload on a simulated multiprocessor. The same workload always gives the same report.
//
// Each core takes one step at a time, which can't be interrupted, and says how many cycles it
// lasts. The core whose step ends first goes next. At a tie, timers go first, and then the lowest
// core.

pub module

import ./agenda { Agenda }
import ./program { LockId, Program, Request }
import ./report { Event, EventKind, LockReport, Report }
import ./spinsleep { Action, Cycles, Mutex, Policy, Task, TaskId }
import ./workload { Lock, Machine, Problem, Workload }

type CoreId = u32

type Core {
  current: TaskId? = none,
  ready: Deque<TaskId> = Deque(),
  slice_left: Cycles = 0,
  idle_since: Cycles? = 0,
}

// The scheduler's part of a task's record.
type Thread {
  core: CoreId,
  program: Program,
  work_left: Cycles = 0,
  // The request that it's made, until it enters or times out.
  request: Request? = none,
  // Whether it's waiting to be woken.
  is_asleep: Bool = true,
  // The lock that it left its core for, which also pays for switching it back in.
  slept_for: LockId? = none,
}

type SimulatedLock {
  mutex: Mutex,
  lines: Size,
  // The core whose cache has the lock's data.
  data_at: CoreId? = none,
}

type Simulation {
  machine: Machine,
  now: Cycles = 0,
  // The clock stops short of this, so that a total over all cores can't overflow.
  horizon: Cycles,
  cores: List<Core>,
  tasks: List<Task<Thread>>,
  locks: List<SimulatedLock>,
  // When each core's step ends, and when each task's timer fires.
  step_ends: Agenda,
  timers: Agenda,
  records_events: Bool,
  report: Report,
}

pub fn run(workload: Workload, record_events: Bool = false) -> Report fails Problem {
  var simulation = Simulation.new(workload, record_events)
  for id in 0..workload.scripts.size { simulation.wake(TaskId(id)) }
  while simulation.advance() {}
  simulation.into_report()
}

fn Simulation.new(workload: Workload, records_events: Bool) -> Simulation fails Problem {
  machine = workload.machine
  var tasks = List<Task<Thread>>()
  for id, program in take program.compile(workload) {
    core = CoreId(workload.scripts[id].core)
    tasks.push(Task.new(Thread { core, program }, machine.cluster_of(core)))
  }

  var locks = List<SimulatedLock>()
  for id, lock in workload.locks { locks.push(SimulatedLock.new(LockId(id), lock, machine)) }

  Simulation {
    machine,
    horizon: (agenda.unset - 1) / machine.cores(),
    cores: List.filled(machine.cores(), Core {}),
    step_ends: Agenda.new(machine.cores()),
    timers: Agenda.new(tasks.size),
    tasks,
    locks,
    records_events,
    report: Report { locks: workload.locks.map(lock => LockReport { name: lock.name }) },
  }
}

fn SimulatedLock.new(id: LockId, lock: Lock, machine: Machine) -> SimulatedLock fails Problem {
  two_switches = machine.switch_cost.checked_mul(2) else fail :too_long
  policy = Policy {
    sleep_cost: lock.sleep_cost else two_switches,
    max_overtakes: lock.max_overtakes,
  }

  SimulatedLock { mutex: Mutex.new(id, machine.clusters, policy), lines: lock.lines }
}

// Moves the clock to the next thing that happens, and does it. Returns false if there's nothing.
fn Simulation.advance(edit self) -> Bool fails Problem {
  timer = @timers.earliest()
  step_end = @step_ends.earliest()
  next = min(timer.at, step_end.at)
  if next == agenda.unset { return false }
  if next >= @horizon { fail :too_long }

  @now = next
  if timer.at == next {
    @timers.cancel(timer.slot)
    if @tasks[timer.slot].state.request is some(request) { @time_out(timer.slot, request) }
    @wake(timer.slot)
  } else {
    @step_core(step_end.slot)
  }

  true
}

fn Simulation.into_report(take self) -> Report fails Problem {
  var stuck = List<TaskId>()
  for id, task in @tasks {
    if task.waiting_for() is not none { stuck.push(TaskId(id)) }
  }

  if not stuck.is_empty() { fail :deadlock(stuck) }

  var report = take @report
  report.elapsed = @now
  for core in @cores {
    report.idle_cycles += @now - (core.idle_since else panic("the run is over"))
  }

  report
}

fn Simulation.record(edit self, task: TaskId, kind: EventKind) {
  if @records_events { @report.events.push(Event { at: @now, task, kind }) }
}

// Starts a step of this length on the task's core. A step that doesn't call this takes no time.
fn Simulation.spend(edit self, id: TaskId, cycles: Cycles) fails Problem {
  if cycles >= @horizon - @now { fail :too_long }
  core = @tasks[id].state.core
  @cores[core].slice_left = max(@cores[core].slice_left - cycles, 0)
  @step_ends.set(core, @now + cycles)
}

// A timer that's past the horizon is only a problem if it has to fire.
fn Simulation.set_timer(edit self, id: TaskId, delay: Cycles) {
  @timers.set(id, @now + min(delay, @horizon - @now))
}

// The scheduler

fn Simulation.step_core(edit self, core: CoreId) fails Problem {
  id = @cores[core].current else return @dispatch(core)
  if @cores[core].slice_left == 0 {
    if not @cores[core].ready.is_empty() {
      @cores[core].ready.push_back(id)
      return @switch_out(id)
    }

    @cores[core].slice_left = @machine.time_slice
  }

  @step_task(id)
}

// If the task is asleep, puts it in line for its core, and starts it at once if that's idle.
fn Simulation.wake(edit self, id: TaskId) fails Problem {
  if not replace(edit @tasks[id].state.is_asleep, false) { return }
  core = @tasks[id].state.core
  @cores[core].ready.push_back(id)
  if @cores[core].idle_since.take() is some(since) {
    @report.idle_cycles += @now - since
    @dispatch(core)
  }
}

// Gives an empty core to the next task in line, or lets it idle.
fn Simulation.dispatch(edit self, core: CoreId) fails Problem {
  id = @cores[core].ready.pop_front() else {
    @cores[core].idle_since = @now
    return @step_ends.cancel(core)
  }

  @record(id, :switch_in)
  @spend_switch(id)
  @tasks[id].state.slept_for = none
  @tasks[id].is_running = true
  @cores[core].current = id
  @cores[core].slice_left = @machine.time_slice
}

fn Simulation.switch_out(edit self, id: TaskId) fails Problem {
  @record(id, :switch_out)
  @spend_switch(id)
  @vacate_core(id)
}

fn Simulation.sleep(edit self, id: TaskId) fails Problem {
  @tasks[id].state.is_asleep = true
  @switch_out(id)
}

fn Simulation.vacate_core(edit self, id: TaskId) {
  @tasks[id].is_running = false
  @cores[@tasks[id].state.core].current = none
}

fn Simulation.spend_switch(edit self, id: TaskId) fails Problem {
  @spend(id, @machine.switch_cost)
  if @tasks[id].state.slept_for is some(lock) {
    @report.locks[lock].switch_cycles += @machine.switch_cost
  } else {
    @report.scheduling_cycles += @machine.switch_cost
  }
}

// The tasks

fn Simulation.step_task(edit self, id: TaskId) fails Problem {
  if @tasks[id].state.work_left > 0 { return @work(id) }
  if @tasks[id].state.request is some(request) {
    action = @locks[request.lock].mutex.poll(edit @tasks, id, @now)
    return @act(id, request.lock, action)
  }

  instruction = @tasks[id].state.program.next() else return @finish(id)
  match instruction {
    :work(cycles) => {
      @tasks[id].state.work_left = cycles
      @work(id)
    }
    :pause(cycles) => {
      @set_timer(id, cycles)
      @sleep(id)
    }
    :lock(request) => @request(id, request)
    :unlock(lock) => @release(id, lock)
  }
}

// Works until the work or the time slice runs out.
fn Simulation.work(edit self, id: TaskId) fails Problem {
  cycles = min(@tasks[id].state.work_left, @cores[@tasks[id].state.core].slice_left)
  @spend(id, cycles)
  @tasks[id].state.work_left -= cycles
  @report.work_cycles += cycles
}

fn Simulation.finish(edit self, id: TaskId) fails Problem {
  @record(id, :finish)
  @vacate_core(id)
  @dispatch(@tasks[id].state.core)
}

// The locks

fn Simulation.request(edit self, id: TaskId, request: Request) fails Problem {
  @record(id, :request(request.lock))
  @tasks[id].state.request = request
  action = @locks[request.lock].mutex.lock(edit @tasks, id, @now)
  if action != :enter and request.timeout is some(timeout) {
    if timeout == 0 { return @time_out(id, request) }
    @set_timer(id, timeout)
  }

  @act(id, request.lock, action)
}

// Does what the mutex said to.
fn Simulation.act(edit self, id: TaskId, lock: LockId, action: Action) fails Problem {
  match action {
    :enter => @enter(id, lock)
    :spin => {
      @record(id, :spin(lock))
      @spend(id, @machine.spin_step)
      @report.locks[lock].spin_cycles += @machine.spin_step
    }
    :sleep => {
      @record(id, :sleep(lock))
      @report.locks[lock].sleeps += 1
      @tasks[id].state.slept_for = lock
      @sleep(id)
    }
  }
}

// Starts a critical section, by fetching the lock's data from the core that last had it.
fn Simulation.enter(edit self, id: TaskId, lock: LockId) fails Problem {
  @record(id, :enter(lock))
  @tasks[id].state.request = none
  @report.locks[lock].acquisitions += 1

  core = @tasks[id].state.core
  source = replace(edit @locks[lock].data_at, core) else core
  cycles = @machine.move_cost(source, core).checked_mul(@locks[lock].lines) else fail :too_long
  @spend(id, cycles)
  @report.locks[lock].move_cycles += cycles
}

fn Simulation.release(edit self, id: TaskId, lock: LockId) fails Problem {
  next_owner = @locks[lock].mutex.unlock(edit @tasks, id, @now)
  @record(id, :release(lock, next_owner))
  heir = next_owner else return

  edit totals = @report.locks[lock]
  is_near = @tasks[heir].cluster == @tasks[id].cluster
  if is_near { totals.near_handoffs += 1 } else { totals.far_handoffs += 1 }
  totals.most_overtaken = max(totals.most_overtaken, @locks[lock].mutex.most_overtaken())

  @timers.cancel(heir)
  @wake(heir)
  while @locks[lock].mutex.next_to_wake(edit @tasks, @now) is some(sleeper) { @wake(sleeper) }
}

fn Simulation.time_out(edit self, id: TaskId, request: Request) {
  if not @locks[request.lock].mutex.time_out(edit @tasks, id) {
    panic("a handoff cancels its heir's timer")
  }

  @record(id, :time_out(request.lock))
  @report.locks[request.lock].timeouts += 1
  @tasks[id].state.request = none
  @tasks[id].state.program.skip_section(request)
}
