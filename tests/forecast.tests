// The forecast allows for overtakes, so that the waiters that spin are those whose turn is close.
import ../simulator
import ../spinsleep { Action, Cycles, Mutex, Policy, Task, TaskId }
import ../workload { Lock, Machine, Script, Step, Workload }

// A task is running unless it has been told to sleep and hasn't been woken.
data Kernel { mutex: Mutex, tasks: List<Task<Int>> }

// Task n is in cluster clusters[n]. Task 0 held the lock from 0 to 1000, and took it again at once.
// A sleep costs three such holds.
fn Kernel.new(clusters: [u32], max_overtakes: u32) -> Kernel {
  var tasks = clusters.map(cluster => Task<Int>.new(0, cluster))
  for edit task in tasks { task.is_running = true }
  var mutex = Mutex.new(0, 2, Policy { sleep_cost: 3000, max_overtakes })
  _ = mutex.lock(edit tasks, 0, 0)
  _ = mutex.unlock(edit tasks, 0, 1000)
  _ = mutex.lock(edit tasks, 0, 1000)
  Kernel { mutex, tasks }
}

fn Kernel.obey(edit self, id: TaskId, action: Action) -> Action {
  @tasks[id].is_running = action != :sleep
  action
}

fn Kernel.lock(edit self, id: TaskId, now: Cycles) -> Action {
  @obey(id, @mutex.lock(edit @tasks, id, now))
}

fn Kernel.poll(edit self, id: TaskId, now: Cycles) -> Action {
  @obey(id, @mutex.poll(edit @tasks, id, now))
}

// Wakes sleepers until the mutex names nobody, and returns them.
fn Kernel.wake_early(edit self, now: Cycles) -> List<TaskId> {
  var woken = List<TaskId>()
  while @mutex.next_to_wake(edit @tasks, now) is some(sleeper) {
    @tasks[sleeper].is_running = true
    woken.push(sleeper)
  }

  woken
}

// Every task but the owner asks, in the order of their ids.
fn Kernel.all_ask(edit self) -> List<Action> {
  List.filled_by(@tasks.size - 1, before => @lock(TaskId(before + 1), 1000))
}

const far_then_near: List<u32> = [0, 1, 1, 1, 0, 0, 0]

fn first_answers(max_overtakes: u32) -> List<Action> {
  var kernel = Kernel.new(far_then_near, max_overtakes)
  kernel.all_ask()
}

// A near waiter spins if the limit lets it overtake the far ones soon enough.
test first_answers {
  16 => [:spin, :spin, :sleep, :spin, :spin, :sleep]
  1  => [:spin, :spin, :sleep, :spin, :sleep, :sleep]
  0  => [:spin, :spin, :sleep, :sleep, :sleep, :sleep]
}

test "a far waiter gets no nearer than its place in its cluster by being overtaken" {
  var kernel = Kernel.new(far_then_near, 16)
  _ = kernel.all_ask()
  expect kernel.mutex.unlock(edit kernel.tasks, 0, 2000) == 4
  expect kernel.poll(3, 2000) == :sleep
}

test "a near sleeper is woken for its turn, though a far one has slept longer" {
  var kernel = Kernel.new(far_then_near, 16)
  _ = kernel.all_ask()
  expect kernel.mutex.unlock(edit kernel.tasks, 0, 2000) == 4
  expect kernel.wake_early(2000) == [6]
}

test "near sleepers are woken before far ones, at any limit" {
  var kernel = Kernel.new([0, 1, 0], each(0, 16))
  kernel.tasks[0].is_running = false
  expect kernel.all_ask() == [:sleep, :sleep]
  kernel.tasks[0].is_running = true
  expect kernel.wake_early(1000) == [2, 1]
}

test "every sleeper is far if the owner has moved to a cluster that the mutex doesn't have" {
  var kernel = Kernel.new([0, 1, 0], 16)
  kernel.tasks[0].is_running = false
  _ = kernel.all_ask()
  kernel.tasks[0].is_running = true
  kernel.tasks[0].cluster = 2
  expect kernel.wake_early(1000) == [1, 2]
}

// Each core has a task, which works and then holds the lock, over and over.
fn busy(machine: Machine, lock: Lock, times: Size, work: Cycles, hold: Cycles) -> Workload {
  steps: List<Step> = [:repeat(times, [:work(work), :hold(lock.name, [:work(hold)])])]
  scripts = List.filled_by(machine.cores(), core => Script { core, steps })
  Workload { machine, locks: [lock], scripts }
}

test "favoring the cluster costs eight busy tasks little" {
  favored = simulator.run(busy(Machine {}, Lock { name: "a" }, 300, 100, 500))
  in_order = simulator.run(busy(Machine {}, Lock { name: "a", max_overtakes: 0 }, 300, 100, 500))
  expect favored.elapsed == 1_484_700 and favored.locks[0].sleeps == 1185
  expect in_order.elapsed == 1_366_440
}
