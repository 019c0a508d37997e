// Runs a workload on a simulated multiprocessor. The same workload always gives the same report.
//
// Each core takes one step at a time, which can't be interrupted, and says how many cycles it
// lasts. The core whose step ends first goes next. At a tie, timers go first, and then the lowest
// core.

pub module

import ./agenda { Agenda }
import ./program { Program }
import ./report { Event, EventKind, Report }
import ./spinsleep { Cycles, Task, TaskId }
import ./workload { Machine, Problem, Workload }

type CoreId = u32

type Core {
  current: TaskId? = none,
  ready: Deque<TaskId> = Deque(),
  slice_left: Cycles = 0,
  idle_since: Cycles? = 0,
}

// The scheduler's part of a task's record.
type Thread { core: CoreId, program: Program, work_left: Cycles = 0 }

type Simulation {
  machine: Machine,
  now: Cycles = 0,
  // The clock stops short of this, so that a total over all cores can't overflow.
  horizon: Cycles,
  cores: List<Core>,
  tasks: List<Task<Thread>>,
  // When each core's step ends, and when each task's timer fires.
  step_ends: Agenda,
  timers: Agenda,
  records_events: Bool,
  report: Report = Report {},
}

pub fn run(workload: Workload, record_events: Bool = false) -> Report fails Problem {
  var simulation = Simulation.new(workload, record_events)
  for id in 0..workload.scripts.size { simulation.wake(TaskId(id)) }
  while simulation.advance() {}
  simulation.into_report()
}

fn Simulation.new(workload: Workload, records_events: Bool) -> Simulation fails Problem {
  machine = workload.machine
  var tasks = List<Task<Thread>>()
  for id, program in take program.compile(workload) {
    core = CoreId(workload.scripts[id].core)
    tasks.push(Task.new(Thread { core, program }, core / machine.cores_per_cluster))
  }

  Simulation {
    machine,
    horizon: (agenda.unset - 1) / machine.cores(),
    cores: List.filled(machine.cores(), Core {}),
    step_ends: Agenda.new(machine.cores()),
    timers: Agenda.new(tasks.size),
    tasks,
    records_events,
  }
}

// Moves the clock to the next thing that happens, and does it. Returns false if there's nothing.
fn Simulation.advance(edit self) -> Bool fails Problem {
  timer = @timers.earliest()
  step_end = @step_ends.earliest()
  next = min(timer.at, step_end.at)
  if next == agenda.unset { return false }
  if next >= @horizon { fail :too_long }

  @now = next
  if timer.at == next {
    @timers.cancel(timer.slot)
    @wake(timer.slot)
  } else {
    @step_core(step_end.slot)
  }

  true
}

fn Simulation.into_report(take self) -> Report {
  var report = take @report
  report.elapsed = @now
  for core in @cores {
    report.idle_cycles += @now - (core.idle_since else panic("the run is over"))
  }

  report
}

fn Simulation.record(edit self, task: TaskId, kind: EventKind) {
  if @records_events { @report.events.push(Event { at: @now, task, kind }) }
}

// Starts a step of this length on the task's core.
fn Simulation.spend(edit self, id: TaskId, cycles: Cycles) fails Problem {
  if cycles >= @horizon - @now { fail :too_long }
  core = @tasks[id].state.core
  @cores[core].slice_left = max(@cores[core].slice_left - cycles, 0)
  @step_ends.set(core, @now + cycles)
}

// A timer that's past the horizon is only a problem if it has to fire.
fn Simulation.set_timer(edit self, id: TaskId, delay: Cycles) {
  @timers.set(id, @now + min(delay, @horizon - @now))
}

// The scheduler

fn Simulation.step_core(edit self, core: CoreId) fails Problem {
  id = @cores[core].current else return @dispatch(core)
  if @cores[core].slice_left == 0 {
    if not @cores[core].ready.is_empty() {
      @cores[core].ready.push_back(id)
      return @switch_out(id)
    }

    @cores[core].slice_left = @machine.time_slice
  }

  @step_task(id)
}

// Puts a task in line for its core, and starts it at once if that's idle.
fn Simulation.wake(edit self, id: TaskId) fails Problem {
  core = @tasks[id].state.core
  @cores[core].ready.push_back(id)
  if @cores[core].idle_since.take() is some(since) {
    @report.idle_cycles += @now - since
    @dispatch(core)
  }
}

// Gives an empty core to the next task in line, or lets it idle.
fn Simulation.dispatch(edit self, core: CoreId) fails Problem {
  id = @cores[core].ready.pop_front() else {
    @cores[core].idle_since = @now
    return @step_ends.cancel(core)
  }

  @record(id, :switch_in)
  @spend_switch(id)
  @tasks[id].is_running = true
  @cores[core].current = id
  @cores[core].slice_left = @machine.time_slice
}

fn Simulation.switch_out(edit self, id: TaskId) fails Problem {
  @record(id, :switch_out)
  @spend_switch(id)
  @vacate_core(id)
}

fn Simulation.vacate_core(edit self, id: TaskId) {
  @tasks[id].is_running = false
  @cores[@tasks[id].state.core].current = none
}

fn Simulation.spend_switch(edit self, id: TaskId) fails Problem {
  @spend(id, @machine.switch_cost)
  @report.scheduling_cycles += @machine.switch_cost
}

// The tasks

fn Simulation.step_task(edit self, id: TaskId) fails Problem {
  if @tasks[id].state.work_left > 0 { return @work(id) }

  instruction = @tasks[id].state.program.next() else return @finish(id)
  match instruction {
    :work(cycles) => {
      @tasks[id].state.work_left = cycles
      @work(id)
    }
    :pause(cycles) => {
      @set_timer(id, cycles)
      @switch_out(id)
    }
    :lock(_) | :unlock(_) => panic("locks aren't simulated yet")
  }
}

// Works until the work or the time slice runs out.
fn Simulation.work(edit self, id: TaskId) fails Problem {
  cycles = min(@tasks[id].state.work_left, @cores[@tasks[id].state.core].slice_left)
  @spend(id, cycles)
  @tasks[id].state.work_left -= cycles
  @report.work_cycles += cycles
}

fn Simulation.finish(edit self, id: TaskId) fails Problem {
  @record(id, :finish)
  @vacate_core(id)
  @dispatch(@tasks[id].state.core)
}
