// A kernel's mistakes are caught at the call that makes them.
import sim
import tasks as units
import ../spinsleep { Mutex, Policy, Task }

data Kernel { mutex: Mutex, other: Mutex, tasks: List<Task<Int>> }

// Task 0 entered at 100, and task 1 has been spinning since 200. Task 2 has asked for nothing, and
// task 3 is in a cluster that the mutexes don't have.
fn kernel() -> Kernel {
  policy = Policy { sleep_cost: 1000, max_overtakes: 2 }
  var tasks = [u32(0), 0, 1, 2].map(cluster => Task<Int>.new(0, cluster))
  for edit task in tasks { task.is_running = true }
  var mutex = Mutex.new(0, 2, policy)
  _ = mutex.lock(edit tasks, 0, 100)
  _ = mutex.lock(edit tasks, 1, 200)
  Kernel { mutex, other: Mutex.new(1, 2, policy), tasks }
}

// Whether these calls panic, when they're made on a new kernel.
fn panics(calls: pure fn(edit Kernel)) -> Bool {
  sim.allow_panics(5)
  units.isolated(() => {
    var k = kernel()
    calls(edit k)
  }) catch _ {
    return true
  }

  false
}

test "a task can't ask for a lock that it holds, or while it waits, or from an unknown cluster" {
  expect not panics((edit k) => { _ = k.mutex.lock(edit k.tasks, 2, 300) })
  expect panics((edit k) => { _ = k.mutex.lock(edit k.tasks, 0, 300) })
  expect panics((edit k) => { _ = k.mutex.lock(edit k.tasks, 1, 300) })
  expect panics((edit k) => { _ = k.other.lock(edit k.tasks, 1, 300) })
  expect panics((edit k) => { _ = k.other.lock(edit k.tasks, 3, 300) })
}

test "only the owner and the waiters may poll or time out" {
  expect panics((edit k) => { _ = k.mutex.poll(edit k.tasks, 2, 300) })
  expect panics((edit k) => { _ = k.other.poll(edit k.tasks, 1, 300) })
  expect panics((edit k) => { _ = k.mutex.time_out(edit k.tasks, 2) })
  expect panics((edit k) => { _ = k.other.time_out(edit k.tasks, 1) })
}

test "only an owner that has entered may unlock" {
  expect panics((edit k) => { _ = k.mutex.unlock(edit k.tasks, 1, 300) })
  expect panics((edit k) => {
    _ = k.mutex.unlock(edit k.tasks, 0, 300)
    _ = k.mutex.unlock(edit k.tasks, 1, 300)
  })
}

// Task 2 releases a mutex, whose heir is task 1. It was the oldest waiter, or else passed task 0.
fn Kernel.hand_over(edit self, allows_takeovers: Bool, is_oldest: Bool) {
  @mutex = Mutex.new(0, 2, Policy { sleep_cost: 1000, max_overtakes: 2, allows_takeovers })
  @tasks = [u32(0), 1, 1].map(cluster => Task<Int>.new(0, cluster))
  for edit task in @tasks { task.is_running = true }
  _ = @mutex.lock(edit @tasks, 2, 0)
  if not is_oldest { _ = @mutex.lock(edit @tasks, 0, 0) }
  _ = @mutex.lock(edit @tasks, 1, 0)
  _ = @mutex.unlock(edit @tasks, 2, 0)
}

test "if takeovers are allowed, an heir can't ask for another lock until it's told to enter" {
  allows_takeovers = each(false, true)
  is_oldest = each(false, true)
  (is_too_late, has_entered) = (each(false, true), each(false, true))
  is_refused = panics((edit k) => {
    k.hand_over(allows_takeovers, is_oldest)
    if is_too_late { _ = k.mutex.time_out(edit k.tasks, 1) }
    if has_entered { _ = k.mutex.poll(edit k.tasks, 1, 0) }
    _ = k.other.lock(edit k.tasks, 1, 0)
  })

  expect is_refused == (allows_takeovers and not has_entered)
}

test "the time can't go back past the start of a hold or of a spell of spinning" {
  expect panics((edit k) => { _ = k.mutex.unlock(edit k.tasks, 0, 99) })
  expect panics((edit k) => { _ = k.mutex.lock(edit k.tasks, 2, 99) })
  expect panics((edit k) => { _ = k.mutex.poll(edit k.tasks, 1, 199) })
}
