// The forecast allows for overtakes, so that the waiters that spin are those whose turn is close.
import ../spinsleep { Action, Cycles, Mutex, Policy, Task, TaskId }

// A task is running unless it has been told to sleep and hasn't been woken.
data Kernel { mutex: Mutex, tasks: List<Task<Int>> }

// Task n is in cluster clusters[n]. Task 0 held the lock from 0 to 1000, and took it again at once.
// A sleep costs three such holds.
fn Kernel.new(clusters: [u32], max_overtakes: u32) -> Kernel {
  var tasks = clusters.map(cluster => Task<Int>.new(0, cluster))
  for edit task in tasks { task.is_running = true }
  var mutex = Mutex.new(0, 2, Policy { sleep_cost: 3000, max_overtakes })
  _ = mutex.lock(edit tasks, 0, 0)
  _ = mutex.unlock(edit tasks, 0, 1000)
  _ = mutex.lock(edit tasks, 0, 1000)
  Kernel { mutex, tasks }
}

fn Kernel.obey(edit self, id: TaskId, action: Action) -> Action {
  @tasks[id].is_running = action != :sleep
  action
}

fn Kernel.lock(edit self, id: TaskId, now: Cycles) -> Action {
  @obey(id, @mutex.lock(edit @tasks, id, now))
}

fn Kernel.poll(edit self, id: TaskId, now: Cycles) -> Action {
  @obey(id, @mutex.poll(edit @tasks, id, now))
}

// Every task but the owner asks, in the order of their ids.
fn Kernel.all_ask(edit self) -> List<Action> {
  List.filled_by(@tasks.size - 1, before => @lock(TaskId(before + 1), 1000))
}

const far_then_near: List<u32> = [0, 1, 1, 1, 0, 0, 0]

fn first_answers(max_overtakes: u32) -> List<Action> {
  var kernel = Kernel.new(far_then_near, max_overtakes)
  kernel.all_ask()
}

// A near waiter spins if the limit lets it overtake the far ones soon enough.
test first_answers {
  16 => [:spin, :spin, :sleep, :spin, :spin, :sleep]
  1  => [:spin, :spin, :sleep, :spin, :sleep, :sleep]
  0  => [:spin, :spin, :sleep, :sleep, :sleep, :sleep]
}

test "a far waiter gets no nearer than its place in its cluster by being overtaken" {
  var kernel = Kernel.new(far_then_near, 16)
  _ = kernel.all_ask()
  expect kernel.mutex.unlock(edit kernel.tasks, 0, 2000) == 4
  expect kernel.poll(3, 2000) == :sleep
}
