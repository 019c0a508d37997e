// The simulator written the slow and obvious way, for tests to compare the real one with. It takes
// every step of every task, and searches for the next thing to happen. Its workload has to make
// sense, and be small enough to unroll.
import ../report { Event, EventKind, LockReport, Report }
import ../spinsleep { Action, Policy }
import ../workload { Problem, Step, Workload }
import ./plain_mutex { PlainMutex, PlainTask }

data Request { lock: Int, timeout: Int?, section_size: Int }

type Line = work(Int) | pause(Int) | lock(Request) | unlock(Int)

fn unroll(workload: Workload, steps: [Step]) -> List<Line> {
  steps.flat_map(step => match step {
    :work(cycles) => [Line.work(cycles)].list()
    :pause(cycles) => [Line.pause(cycles)].list()
    :hold(name, inside) => section(workload, name, none, inside)
    :hold_within(name, timeout, inside) => section(workload, name, timeout, inside)
    :repeat(times, inside) => List.filled(times, unroll(workload, inside)).flatten()
  })
}

fn section(workload: Workload, name: Str, timeout: Int?, inside: [Step]) -> List<Line> {
  lock = workload.locks.find_where(lock => lock.name == name) else panic("the lock exists")
  body = unroll(workload, inside) + [Line.unlock(lock)]
  [Line.lock(Request { lock, timeout, section_size: body.size })] + body
}

data Core {
  current: Int? = none,
  ready: List<Int> = [],
  slice_left: Int = 0,
  idle_since: Int? = 0,
  step_end: Int? = none,
}

data Thread {
  core: Int,
  lines: List<Line>,
  position: Int = 0,
  work_left: Int = 0,
  request: Request? = none,
  requested_at: Int = 0,
  is_asleep: Bool = true,
  slept_for: Int? = none,
  timer: Int? = none,
}

type Plain {
  workload: Workload,
  now: Int = 0,
  horizon: Int,
  cores: List<Core>,
  threads: List<Thread>,
  tasks: List<PlainTask>,
  mutexes: List<PlainMutex>,
  data_at: List<Int?>,
  report: Report,
}

// It always records events.
pub fn run(workload: Workload) -> Report fails Problem {
  machine = workload.machine
  var plain = Plain {
    workload,
    horizon: (Int.max_value() - 1) / machine.cores(),
    cores: List.filled(machine.cores(), Core {}),
    threads: workload.scripts.map(script => Thread {
      core: script.core,
      lines: unroll(workload, script.steps),
    }),
    tasks: workload.scripts.map(script => PlainTask {
      cluster: script.core / machine.cores_per_cluster,
    }),
    mutexes: workload.locks.map(lock => {
      two_switches = machine.switch_cost.checked_mul(2) else fail Problem.too_long
      sleep_cost = lock.sleep_cost else two_switches
      PlainMutex.new(Policy {
        sleep_cost,
        max_overtakes: lock.max_overtakes,
        allows_takeovers: lock.allows_takeovers,
      })
    }),
    data_at: List<Int?>.filled(workload.locks.size, none),
    report: Report { locks: workload.locks.map(lock => LockReport { name: lock.name }) },
  }

  for id in 0..plain.threads.size { plain.wake(id) }
  while plain.advance() {}

  stuck = plain.mutexes.flat_map(mutex => mutex.waiters()).sorted()
  if not stuck.is_empty() { fail :deadlock(stuck.map(id => u32(id))) }
  for core in plain.cores {
    plain.report.idle_cycles += plain.now - (core.idle_since else 0)
  }

  Report { ..plain.report, elapsed: plain.now }
}

fn Plain.advance(edit self) -> Bool fails Problem {
  var next = Int.max_value()
  for thread in @threads { next = min(next, thread.timer else next) }
  for core in @cores { next = min(next, core.step_end else next) }
  if next == Int.max_value() { return false }
  if next >= @horizon { fail :too_long }

  @now = next
  if @threads.find_where(thread => thread.timer == next) is some(id) {
    @threads[id].timer = none
    if @threads[id].request is some(request) { @time_out(id, request) }
    @wake(id)
  } else if @cores.find_where(core => core.step_end == next) is some(core) {
    @step_core(core)
  }

  true
}

fn Plain.record(edit self, id: Int, kind: EventKind) {
  @report.events.push(Event { at: @now, task: u32(id), kind })
}

fn Plain.spend(edit self, id: Int, cycles: Int) fails Problem {
  if cycles >= @horizon - @now { fail :too_long }
  edit core = @cores[@threads[id].core]
  core.slice_left = max(core.slice_left - cycles, 0)
  core.step_end = @now + cycles
}

fn Plain.set_timer(edit self, id: Int, delay: Int) {
  @threads[id].timer = @now + min(delay, @horizon - @now)
}

fn Plain.step_core(edit self, core: Int) fails Problem {
  id = @cores[core].current else return @dispatch(core)
  if @cores[core].slice_left == 0 {
    if not @cores[core].ready.is_empty() {
      @cores[core].ready.push(id)
      return @switch_out(id)
    }

    @cores[core].slice_left = @workload.machine.time_slice
  }

  @step_task(id)
}

fn Plain.wake(edit self, id: Int) fails Problem {
  if not replace(edit @threads[id].is_asleep, false) { return }
  core = @threads[id].core
  @cores[core].ready.push(id)
  if @cores[core].idle_since.take() is some(since) {
    @report.idle_cycles += @now - since
    @dispatch(core)
  }
}

fn Plain.dispatch(edit self, core: Int) fails Problem {
  if @cores[core].ready.is_empty() {
    @cores[core] = Core { idle_since: @now }
    return
  }

  id = @cores[core].ready.remove(0)
  @switch(id, :switch_in)
  @threads[id].slept_for = none
  @cores[core].slice_left = @workload.machine.time_slice
}

fn Plain.switch_out(edit self, id: Int) fails Problem { @switch(id, :switch_out) }

fn Plain.switch(edit self, id: Int, kind: EventKind) fails Problem {
  cost = @workload.machine.switch_cost
  @record(id, kind)
  @spend(id, cost)
  if @threads[id].slept_for is some(lock) {
    @report.locks[lock].switch_cycles += cost
  } else {
    @report.scheduling_cycles += cost
  }

  @tasks[id].is_running = kind == :switch_in
  @cores[@threads[id].core].current = if kind == :switch_in { id } else { none }
}

fn Plain.step_task(edit self, id: Int) fails Problem {
  if @threads[id].work_left > 0 { return @work(id) }
  if @threads[id].request is some(request) {
    owner = @mutexes[request.lock].owner
    action = @mutexes[request.lock].poll(@tasks, id, @now)
    @note_any_takeover(id, request.lock, owner)
    return @act(id, request.lock, action)
  }

  line = @threads[id].lines.get(@threads[id].position) else {
    @record(id, :finish)
    @tasks[id].is_running = false
    @cores[@threads[id].core].current = none
    return @dispatch(@threads[id].core)
  }

  @threads[id].position += 1
  match line {
    :work(cycles) => {
      @threads[id].work_left = cycles
      @work(id)
    }
    :pause(cycles) => {
      @set_timer(id, cycles)
      @threads[id].is_asleep = true
      @switch_out(id)
    }
    :lock(request) => @request(id, request)
    :unlock(lock) => @release(id, lock)
  }
}

fn Plain.work(edit self, id: Int) fails Problem {
  cycles = min(@threads[id].work_left, @cores[@threads[id].core].slice_left)
  @spend(id, cycles)
  @threads[id].work_left -= cycles
  @report.work_cycles += cycles
}

fn Plain.request(edit self, id: Int, request: Request) fails Problem {
  @record(id, :request(u32(request.lock)))
  @threads[id].request = request
  @threads[id].requested_at = @now
  owner = @mutexes[request.lock].owner
  action = @mutexes[request.lock].lock(@tasks, id, @now)
  @note_any_takeover(id, request.lock, owner)
  if action != :enter and request.timeout is some(timeout) {
    if timeout == 0 { return @time_out(id, request) }
    if i128(@now) + timeout < @horizon { @set_timer(id, timeout) }
  }

  @act(id, request.lock, if @waits_for_itself(id) { :sleep } else { action })
}

// The task has asked or polled, and this was the owner before it did.
fn Plain.note_any_takeover(edit self, id: Int, lock: Int, owner: Int?) {
  heir = owner else return
  if @mutexes[lock].owner == heir { return }
  @record(id, :take_over(u32(lock), u32(heir)))
  edit totals = @report.locks[lock]
  totals.takeovers += 1
  totals.most_overtaken = max(totals.most_overtaken, u32(@mutexes[lock].most_overtaken()))
}

// The task that has to go on before this one can, if there is one.
fn Plain.blocker_of(self, id: Int) -> Int? {
  if @threads[id].timer is not none { return none }
  @mutexes.first_where(mutex => mutex.waiters().has(id))?.owner
}

fn Plain.waits_for_itself(self, id: Int) -> Bool {
  var blockers = List<Int>()
  while @blocker_of(blockers.last() else id) is some(blocker) and not blockers.has(blocker) {
    blockers.push(blocker)
  }

  blockers.has(id)
}

fn Plain.act(edit self, id: Int, lock: Int, action: Action) fails Problem {
  machine = @workload.machine
  match action {
    :enter => {
      @record(id, :enter(u32(lock)))
      @threads[id].timer = none
      @end_wait(id, lock)
      @report.locks[lock].acquisitions += 1
      core = @threads[id].core
      per_line = machine.move_cost(u32(replace(edit @data_at[lock], core) else core), u32(core))
      cycles = per_line.checked_mul(@workload.locks[lock].lines) else fail :too_long
      @spend(id, cycles)
      @report.locks[lock].move_cycles += cycles
    }
    :spin => {
      @record(id, :spin(u32(lock)))
      @spend(id, machine.spin_step)
      @report.locks[lock].spin_cycles += machine.spin_step
    }
    :sleep => {
      @record(id, :sleep(u32(lock)))
      @report.locks[lock].sleeps += 1
      @threads[id].slept_for = lock
      @threads[id].is_asleep = true
      @switch_out(id)
    }
  }
}

fn Plain.release(edit self, id: Int, lock: Int) fails Problem {
  favorite = @workload.locks[lock].favorite.map(task => Int(task))
  next_owner = @mutexes[lock].unlock(@tasks, id, @now, favorite)
  @record(id, :release(u32(lock), next_owner.map(heir => u32(heir))))
  heir = next_owner else return

  edit totals = @report.locks[lock]
  is_near = @tasks[heir].cluster == @tasks[id].cluster
  if is_near { totals.near_handoffs += 1 } else { totals.far_handoffs += 1 }
  totals.most_overtaken = max(totals.most_overtaken, u32(@mutexes[lock].most_overtaken()))

  if not @workload.locks[lock].allows_takeovers { @threads[heir].timer = none }
  @wake(heir)
  while @mutexes[lock].next_to_wake(@tasks, @now) is some(sleeper) { @wake(sleeper) }
}

fn Plain.time_out(edit self, id: Int, request: Request) {
  if not @mutexes[request.lock].time_out(id) {
    expect @workload.locks[request.lock].allows_takeovers
    return
  }

  @record(id, :time_out(u32(request.lock)))
  @report.locks[request.lock].timeouts += 1
  @end_wait(id, request.lock)
  @threads[id].position += request.section_size
}

fn Plain.end_wait(edit self, id: Int, lock: Int) {
  @threads[id].request = none
  edit totals = @report.locks[lock]
  totals.longest_wait = max(totals.longest_wait, @now - @threads[id].requested_at)
}
