// Which sleepers are woken early, and how many.
import ../spinsleep { Action, Cycles, Mutex, Policy, Task, TaskId }

// A task that's told to sleep stays off its core until a test says otherwise.
data Kernel { mutex: Mutex, tasks: List<Task<Int>> }

// Task 0 held the lock from 0 to 500, and took it again at once. Tasks 1 to 6 then asked, in that
// order, and fell asleep in the opposite one. Task 0 released the lock at 1,000, to task 1.
fn Kernel.new(allows_takeovers: Bool, clusters: [u32] = [0; 7]) -> Kernel {
  var kernel = Kernel {
    mutex: Mutex.new(0, 2, Policy { sleep_cost: 3000, max_overtakes: 16, allows_takeovers }),
    tasks: clusters.map(cluster => Task<Int>.new(0, cluster)),
  }

  for edit task in kernel.tasks { task.is_running = true }
  expect kernel.lock(0, 0) == :enter and kernel.unlock(0, 500) is none
  expect kernel.lock(0, 500) == :enter
  expect [1, 2, 3, 4, 5, 6].map(id => kernel.lock(TaskId(id), 500))
    == [:spin, :spin, :spin, :spin, :spin, :sleep]

  kernel.tasks[0].is_running = false
  for id in reverse 1..=5 { expect kernel.poll(TaskId(id), 600) == :sleep }
  kernel.tasks[0].is_running = true
  expect kernel.unlock(0, 1000) == 1
  kernel
}

fn Kernel.obey(edit self, id: TaskId, action: Action) -> Action {
  if action == :sleep { @tasks[id].is_running = false }
  action
}

fn Kernel.lock(edit self, id: TaskId, now: Cycles) -> Action {
  @obey(id, @mutex.lock(edit @tasks, id, now))
}

// The task gets its core first, if it's off it.
fn Kernel.poll(edit self, id: TaskId, now: Cycles) -> Action {
  @tasks[id].is_running = true
  @obey(id, @mutex.poll(edit @tasks, id, now))
}

fn Kernel.unlock(edit self, id: TaskId, now: Cycles) -> TaskId? {
  @mutex.unlock(edit @tasks, id, now)
}

// Asks for sleepers until the mutex names nobody.
fn Kernel.named(edit self, now: Cycles) -> List<TaskId> {
  var named = List<TaskId>()
  while @mutex.next_to_wake(edit @tasks, now) is some(sleeper) { named.push(sleeper) }
  named
}

test "each release wakes the first two sleepers in the queue, however long they have slept" {
  var kernel = Kernel.new(allows_takeovers: each(false, true))
  kernel.tasks[1].is_running = true
  expect kernel.named(1000) == [2, 3]
  expect kernel.poll(1, 1000) == :enter and kernel.named(1000) == []
  for id in 2..=3 { kernel.tasks[id].is_running = true }
  expect kernel.unlock(1, 1500) == 2 and kernel.named(1500) == [4, 5]
}

test "they're woken while the heir is still off its core" {
  var kernel = Kernel.new(allows_takeovers: each(false, true))
  expect kernel.named(1000) == [2, 3]
}

test "a near one goes first, and then the first of all" {
  var kernel = Kernel.new(allows_takeovers: each(false, true), clusters: [0, 0, 1, 1, 0, 1, 1])
  expect kernel.named(1000) == [4, 2]
}

test "nobody is woken while an owner that has entered is off its core" {
  var kernel = Kernel.new(allows_takeovers: each(false, true))
  expect kernel.poll(1, 1000) == :enter
  kernel.tasks[1].is_running = false
  expect kernel.named(1000) == []
  kernel.tasks[1].is_running = true
  expect kernel.named(1000) == [2, 3]
}

test "an heir that's only been told that its timeout came too late hasn't entered" {
  var kernel = Kernel.new(allows_takeovers: each(false, true))
  expect not kernel.mutex.time_out(edit kernel.tasks, 1) and kernel.named(1000) == [2, 3]
}

test "a sleeper that polls before the heir has its core sleeps again, and has used up its wake" {
  var kernel = Kernel.new(allows_takeovers: false)
  expect kernel.named(1000) == [2, 3] and kernel.poll(2, 1000) == :sleep
  expect kernel.named(1000) == []
}

test "a takeover doesn't start the count again" {
  var kernel = Kernel.new(allows_takeovers: true)
  expect kernel.mutex.next_to_wake(edit kernel.tasks, 1000) == 2
  expect kernel.poll(2, 1000) == :enter and kernel.named(1000) == [3]
}
