// A kernel with one mutex, whose calls a test makes by hand. A task that's told to sleep leaves its
// core, and gets it back when it next polls, or when the test gives it one.
import ../spinsleep { Action, Cycles, Mutex, Policy, Task, TaskId }

pub data Kernel { mutex: Mutex, tasks: List<Task<Int>> }

// Task n is running in cluster clusters[n], of two. Task 0 held the lock from 0 to `first_hold`,
// and took it again at once. A sleep costs 3,000.
pub fn Kernel.new(
  clusters: [u32],
  max_overtakes: u32 = 16,
  allows_takeovers: Bool = false,
  first_hold: Cycles = 1000,
) -> Kernel {
  var kernel = Kernel {
    mutex: Mutex.new(0, 2, Policy { sleep_cost: 3000, max_overtakes, allows_takeovers }),
    tasks: clusters.map(cluster => Task<Int>.new(0, cluster)),
  }

  for edit task in kernel.tasks { task.is_running = true }
  expect kernel.lock(0, 0) == :enter and kernel.unlock(0, first_hold) is none
  expect kernel.lock(0, first_hold) == :enter
  kernel
}

fn Kernel.obey(edit self, id: TaskId, action: Action) -> Action {
  if action == :sleep { @tasks[id].is_running = false }
  action
}

pub fn Kernel.lock(edit self, id: TaskId, now: Cycles) -> Action {
  @obey(id, @mutex.lock(edit @tasks, id, now))
}

pub fn Kernel.lock_each(edit self, ids: [TaskId], now: Cycles) -> List<Action> {
  ids.map(id => @lock(id, now))
}

// These tasks ask while task 0 is off its core, and so fall asleep. It then gets its core back.
pub fn Kernel.add_sleepers(edit self, ids: [TaskId], now: Cycles) {
  @tasks[0].is_running = false
  for id in ids { expect @lock(id, now) == :sleep }
  @tasks[0].is_running = true
}

pub fn Kernel.poll(edit self, id: TaskId, now: Cycles) -> Action {
  @tasks[id].is_running = true
  @obey(id, @mutex.poll(edit @tasks, id, now))
}

pub fn Kernel.unlock(edit self, id: TaskId, now: Cycles, favorite: TaskId? = none) -> TaskId? {
  @mutex.unlock(edit @tasks, id, now, favorite)
}

pub fn Kernel.time_out(edit self, id: TaskId) -> Bool { @mutex.time_out(edit @tasks, id) }

// Asks for sleepers until the mutex names nobody. They stay off their cores.
pub fn Kernel.named(edit self, now: Cycles) -> List<TaskId> {
  var named = List<TaskId>()
  while @mutex.next_to_wake(edit @tasks, now) is some(sleeper) { named.push(sleeper) }
  named
}

pub fn Kernel.waiters(self) -> List<TaskId> { @mutex.waiters(@tasks) }
