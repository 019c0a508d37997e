// A claim says nothing about calls that panic, and a count that was always 0 would meet any limit.
// So these show that the proved functions do what their comments say.

// Task 0 holds the lock. Tasks 0 and 1 share a cluster, and tasks 2 and 3 are in another.
fn kernel(max_overtakes: u32, allows_takeovers: Bool = false) -> Kernel {
  var kernel = Kernel.new()
  kernel.add_mutex(2, Policy { sleep_cost: 1000, max_overtakes, allows_takeovers })
  for cluster in [u32(0), 0, 1, 1] { _ = kernel.make(:add_task(cluster)) }
  _ = kernel.make(:lock(0, 0, 0))
  kernel
}

test "a far waiter is overtaken exactly as often as the limit allows" {
  limit = u32(each(0..5))
  calls = List.filled_by(8, round => {
    (owner, heir) = (TaskId(round % 2), TaskId(1 - round % 2))
    [Call.lock(0, heir, 0), :unlock(0, owner, 0, none), :poll(0, heir, 0)].list()
  })

  var busy = kernel(limit)
  expect busy.count_overtakes(0, 2, 0, calls.flatten()) == limit and busy.mutexes[0].owner == 2
}

test "a timeout can be made from any place in the queue" {
  var busy = kernel(2)
  for id in 1..=3 { _ = busy.make(:lock(0, TaskId(id), 0)) }
  expect busy.timeout_keeps_order(0, TaskId(each(1..=3))) and busy.mutexes[0].waiter_count() == 2
}

// Task 0 is the only one that's running.
fn kernel_with_takeovers(max_overtakes: u32) -> Kernel {
  var busy = kernel(max_overtakes, allows_takeovers: true)
  _ = busy.make(:schedule(0, Scheduling { state: 0, cluster: 0, is_running: true }))
  busy
}

test "an heir that's off its core is taken over from exactly as often as the limit allows" {
  limit = u32(each(0..5))
  calls = List.filled(limit + 1, [Call.unlock(0, 0, 0, none), :lock(0, 0, 0)].list())
  var busy = kernel_with_takeovers(limit)
  expect busy.count_overtakes(0, 2, 0, calls.flatten()) == limit and busy.mutexes[0].owner == 2
}

test "an heir that has been told either thing keeps the lock from a running task" {
  var busy = kernel_with_takeovers(2)
  for call in [Call.lock(0, 2, 0), :unlock(0, 0, 0, none)] { _ = busy.make(call) }
  first = each(Call.poll(0, 2, 0), :time_out(0, 2))
  var other = copy busy
  expect other.make(first) == 2
  expect busy.keeps_lock(first, [:lock(0, 0, 0), :poll(0, 0, 0)]) and busy.mutexes[0].owner == 2
}

test "a takeover can be made by a newcomer, or from any place in the queue" {
  var busy = kernel_with_takeovers(2)
  for id in 1..=3 { _ = busy.make(:lock(0, TaskId(id), 0)) }
  _ = busy.make(:unlock(0, 0, 0, none))
  taker = TaskId(each(0, 2, 3))
  _ = busy.make(:schedule(taker, Scheduling { state: 0, cluster: 0, is_running: true }))
  expect busy.takeover_keeps_order(0, taker, 0) and busy.mutexes[0].owner == taker
}

test "a far waiter is overtaken by favorites exactly as often as the limit allows" {
  limit = u32(each(0..5))
  calls = List.filled_by(8, round => {
    (owner, heir) = if round % 2 == 0 { (TaskId(0), TaskId(3)) } else { (3, 0) }
    [Call.lock(0, heir, 0), :unlock(0, owner, 0, heir), :poll(0, heir, 0)].list()
  })

  var busy = kernel(limit)
  expect busy.count_overtakes(0, 2, 0, calls.flatten()) == limit and busy.mutexes[0].owner == 2
}

test "a favorite can be handed the lock from any place in the queue" {
  var busy = kernel(2)
  for id in 1..=3 { _ = busy.make(:lock(0, TaskId(id), 0)) }
  favorite = TaskId(each(1..=3))
  expect busy.favorite_keeps_order(0, favorite, 0) and busy.mutexes[0].owner == favorite
}

test "a favorite that's off its core keeps the lock from a running task" {
  var busy = kernel_with_takeovers(2)
  _ = busy.make(:lock(0, 2, 0))
  first = Call.unlock(0, 0, 0, 2)
  var other = copy busy
  expect other.make(first) == 2
  expect busy.keeps_lock(first, [:lock(0, 0, 0), :poll(0, 0, 0)]) and busy.mutexes[0].owner == 2
}

// Tasks 1 to 3 asked while task 0 was off its core, so they're asleep. It's now back.
fn kernel_with_sleepers() -> Kernel {
  var busy = kernel(2)
  for id in 1..=3 { _ = busy.make(:lock(0, TaskId(id), 0)) }
  _ = busy.make(:schedule(0, Scheduling { state: 0, cluster: 0, is_running: true }))
  busy
}

test "two of three sleepers are woken early" {
  var busy = kernel_with_sleepers()
  expect busy.count_early_wakes(0, List.filled(3, Call.next_to_wake(0, 0))) == 2
}

test "a sleeper is woken while the heir is off its core" {
  var busy = kernel_with_sleepers()
  expect busy.wakes_without_heir(0, 0, none)
  expect busy.mutexes[0].owner == 1 and busy.count_early_wakes(0, [:next_to_wake(0, 0)]) == 1
}
