// The benchmark's `kernel` load, in which a kernel calls 64 mutexes itself. Half of them are free
// whenever they're asked for, and the rest have queues of 1 to 100 waiters.
import random
import ../spinsleep { Action, Cycles, Mutex, Policy, Task, TaskId }

const mutex_count = 64
const task_count = 10_000
const clusters = 16

pub data Totals {
  calls: Int = 0,
  requests: Int = 0,
  found_free: Int = 0,
  spins: Int = 0,
  sleeps: Int = 0,
  early_wakes: Int = 0,
  timeouts: Int = 0,
}

type Kernel {
  now: Cycles = 0,
  // A task's state says whether it's in `spinners`.
  tasks: List<Task<Bool>>,
  mutexes: List<Mutex>,
  // The tasks that neither hold a lock nor wait for one.
  idle: Deque<TaskId>,
  spinners: Deque<TaskId> = Deque(),
  totals: Totals = Totals {},
}

pub fn run(calls: Int) -> Totals {
  policy = Policy { sleep_cost: 3000, max_overtakes: 16 }
  var rng = random.new(1)
  var kernel = Kernel {
    tasks: List.filled_by(task_count, id => Task<Bool>.new(false, u32(id % clusters))),
    mutexes: List.filled_by(mutex_count, id => Mutex.new(u32(id), clusters, policy)),
    idle: Deque(),
  }

  for id in 0..task_count { kernel.idle.push_back(TaskId(id)) }

  // How long each mutex's queue grows before its owner lets go.
  depths = List.filled_by(mutex_count, id => if id % 2 == 0 { 0 } else { 1 + id / 2 * 99 / 31 })
  while kernel.totals.calls < calls {
    kernel.now += 2
    bits = rng.next()
    lock = Int(bits % mutex_count)
    if kernel.mutexes[lock].owner is some(owner)
        and kernel.mutexes[lock].waiter_count() >= depths[lock] {
      kernel.release(lock, owner)
    } else {
      kernel.request(lock)
    }

    kernel.poll_a_spinner()
    if (bits >> 8) % 16 == 0 { kernel.expire(TaskId((bits >> 32) % task_count)) }
  }

  kernel.totals
}

fn Kernel.request(edit self, lock: Int) {
  id = @idle.pop_front() else panic("there are more tasks than places in the queues")
  @tasks[id].is_running = true
  action = @mutexes[lock].lock(edit @tasks, id, @now)
  @totals.requests += 1
  @totals.found_free += Int(action == :enter)
  @act(id, action)
}

fn Kernel.act(edit self, id: TaskId, action: Action) {
  @totals.calls += 1
  match action {
    :enter => {}
    :spin => {
      @totals.spins += 1
      if not replace(edit @tasks[id].state, true) { @spinners.push_back(id) }
    }
    :sleep => {
      @totals.sleeps += 1
      @tasks[id].is_running = false
    }
  }
}

fn Kernel.release(edit self, lock: Int, owner: TaskId) {
  next_owner = @mutexes[lock].unlock(edit @tasks, owner, @now)
  @totals.calls += 1
  @idle.push_back(owner)
  heir = next_owner else return

  @wake(lock, heir)
  while @mutexes[lock].next_to_wake(edit @tasks, @now) is some(sleeper) {
    @totals.calls += 1
    @totals.early_wakes += 1
    @wake(lock, sleeper)
  }

  @totals.calls += 1
}

fn Kernel.wake(edit self, lock: Int, id: TaskId) {
  @tasks[id].is_running = true
  @act(id, @mutexes[lock].poll(edit @tasks, id, @now))
}

fn Kernel.poll_a_spinner(edit self) {
  id = @spinners.pop_front() else return
  @tasks[id].state = false
  if @tasks[id].is_running and @tasks[id].waiting_for() is some(lock) {
    @act(id, @mutexes[lock].poll(edit @tasks, id, @now))
  }
}

// If the task is waiting, its time has run out.
fn Kernel.expire(edit self, id: TaskId) {
  lock = @tasks[id].waiting_for() else return
  @totals.calls += 1
  if @mutexes[lock].time_out(edit @tasks, id) {
    @totals.timeouts += 1
    @idle.push_back(id)
  }
}
