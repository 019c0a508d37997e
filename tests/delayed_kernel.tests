// A small kernel that calls one mutex as README.md shows. Unlike the simulator's, its wakes take
// time. Each task has a core to itself, and moving data is free.
import ../spinsleep { Action, Cycles, Mutex, Policy, Task, TaskId }

const switch_cost = 1500
const spin_step = 20

// Each task works and then holds the lock, `rounds` times.
pub data Load {
  clusters: Size = 2,
  cores_per_cluster: Size = 4,
  // The time from a wake until an idle core starts to switch the task in.
  wake_delay: Cycles,
  rounds: Size,
  work: Cycles = 2000,
  hold: Cycles = 100,
  // The lock's hold with this number, counting from 1, is longer by `stall`.
  stalled_hold: Size = 100,
  stall: Cycles = 20_000,
  allows_takeovers: Bool = false,
}

pub data Totals { elapsed: Cycles = 0, holds: Size = 0, sleeps: Size = 0 }

// What a task does next. One that's asleep or has finished does nothing.
type Next = ask | poll | release | switch_in | asleep | finished

// If it's asleep, `at` is when its core has switched it out.
data Thread { next: Next, at: Cycles, rounds_left: Size }

type Kernel { load: Load, mutex: Mutex, tasks: List<Task<Thread>>, totals: Totals = Totals {} }

pub fn run(load: Load) -> Totals {
  policy = Policy {
    sleep_cost: 2 * switch_cost,
    max_overtakes: 16,
    allows_takeovers: load.allows_takeovers,
  }

  thread = Thread { next: :ask, at: load.work, rounds_left: load.rounds }
  var kernel = Kernel {
    load,
    mutex: Mutex.new(0, load.clusters, policy),
    tasks: List.filled_by(
      load.clusters * load.cores_per_cluster,
      core => Task.new(thread, u32(core / load.cores_per_cluster)),
    ),
  }

  for edit task in kernel.tasks { task.is_running = true }
  while kernel.earliest() is some(id) { kernel.step(id) }
  expect kernel.tasks.all(task => task.state.next is :finished)
  kernel.totals
}

fn Kernel.earliest(self) -> TaskId? {
  var earliest: TaskId? = none, soonest = Int.max_value()
  for id, task in @tasks {
    if task.state.at < soonest and task.state.next is not :asleep | :finished {
      earliest = TaskId(id)
      soonest = task.state.at
    }
  }

  earliest
}

fn Kernel.plan(edit self, id: TaskId, next: Next, at: Cycles) {
  @tasks[id].state.next = next
  @tasks[id].state.at = at
}

fn Kernel.step(edit self, id: TaskId) {
  now = @tasks[id].state.at
  @totals.elapsed = now
  match @tasks[id].state.next {
    :ask => @obey(id, @mutex.lock(edit @tasks, id, now), now)
    :poll => @obey(id, @mutex.poll(edit @tasks, id, now), now)
    :release => @release(id, now)
    :switch_in => {
      @tasks[id].is_running = true
      @plan(id, :poll, now + switch_cost)
    }
    :asleep | :finished => panic("only a task that has something to do takes a step")
  }
}

fn Kernel.obey(edit self, id: TaskId, action: Action, now: Cycles) {
  match action {
    :enter => {
      @totals.holds += 1
      stall = if @totals.holds == @load.stalled_hold { @load.stall } else { 0 }
      @plan(id, :release, now + @load.hold + stall)
    }
    :spin => @plan(id, :poll, now + spin_step)
    :sleep => {
      @totals.sleeps += 1
      @tasks[id].is_running = false
      @plan(id, :asleep, now + switch_cost)
    }
  }
}

fn Kernel.release(edit self, id: TaskId, now: Cycles) {
  if @mutex.unlock(edit @tasks, id, now) is some(heir) { @wake(heir, now) }
  while @mutex.next_to_wake(edit @tasks, now) is some(sleeper) { @wake(sleeper, now) }
  @tasks[id].state.rounds_left -= 1
  @plan(id, if @tasks[id].state.rounds_left > 0 { :ask } else { :finished }, now + @load.work)
}

fn Kernel.wake(edit self, id: TaskId, now: Cycles) {
  if @tasks[id].state.next is :asleep {
    @plan(id, :switch_in, max(now + @load.wake_delay, @tasks[id].state.at))
  }
}
