const policy = Policy { sleep_cost: 1000, max_overtakes: 2 }

// Task n is running in cluster clusters[n].
fn running_tasks(clusters: [u32]) -> List<Task<Int>> {
  var tasks = clusters.map(cluster => Task<Int>.new(0, cluster))
  for edit record in tasks { record.is_running = true }
  tasks
}

// A mutex that task 0 held for this long from time 0, and then took again at once.
fn held_again(edit tasks: [Task<Int>], hold: Cycles) -> Mutex {
  var mutex = Mutex.new(0, 2, policy)
  _ = mutex.lock(edit tasks, 0, 0)
  _ = mutex.unlock(edit tasks, 0, hold)
  _ = mutex.lock(edit tasks, 0, hold)
  mutex
}

test "a waiter spins through a brief hold, and is handed the lock" {
  var tasks = running_tasks([0, 0])
  var mutex = held_again(edit tasks, 100)
  expect mutex.lock(edit tasks, 1, 110) == :spin and tasks[1].waiting_for() == 0
  expect mutex.poll(edit tasks, 1, 150) == :spin
  expect mutex.unlock(edit tasks, 0, 200) == 1 and tasks[1].waiting_for() is none
  expect mutex.poll(edit tasks, 1, 210) == :enter
  expect mutex.unlock(edit tasks, 1, 310) is none and mutex.owner is none
}

test "a waiter sleeps at once if holds have been long" {
  var tasks = running_tasks([0, 0])
  var mutex = held_again(edit tasks, 1000)
  expect mutex.lock(edit tasks, 1, 1000) == :sleep
}

test "once every recent hold is the same, a waiter spins just if that's shorter than a sleep" {
  (sleep_cost, first, later) = each((3000, 100, 3006), (3000, 9000, 2993), (3, 0, 5000), (7, 7, 0))
  var tasks = running_tasks([0, 0])
  var mutex = Mutex.new(0, 1, Policy { ..policy, sleep_cost }), now = 0
  for hold in [first] + List.filled(200, later) {
    _ = mutex.lock(edit tasks, 0, now)
    now += hold
    _ = mutex.unlock(edit tasks, 0, now)
  }

  _ = mutex.lock(edit tasks, 0, now)
  expect mutex.lock(edit tasks, 1, now) == if later < sleep_cost { :spin } else { :sleep }
}

test "a spinner stops when the owner loses its core" {
  var tasks = running_tasks([0, 0])
  var mutex = held_again(edit tasks, 100)
  expect mutex.lock(edit tasks, 1, 110) == :spin
  tasks[0].is_running = false
  expect mutex.poll(edit tasks, 1, 111) == :sleep
}

test "a spinner stops when the hold has lasted as long as a sleep" {
  var tasks = running_tasks([0, 0])
  var mutex = held_again(edit tasks, 100)
  expect mutex.lock(edit tasks, 1, 900) == :spin
  expect mutex.poll(edit tasks, 1, 1099) == :spin
  expect mutex.poll(edit tasks, 1, 1100) == :sleep
}

test "only the front of a long queue spins, and a waiter's prospects improve as it moves up" {
  var tasks = running_tasks([0, 0, 0, 0])
  var mutex = held_again(edit tasks, 400)
  expect [1, 2, 3].map(id => mutex.lock(edit tasks, TaskId(id), 400)) == [:spin, :spin, :sleep]
  expect mutex.unlock(edit tasks, 0, 800) == 1
  expect mutex.poll(edit tasks, 3, 800) == :spin
}

test "the time that it takes to wake the heir isn't part of its hold" {
  var tasks = running_tasks([0, 0])
  var mutex = held_again(edit tasks, 100)
  _ = mutex.lock(edit tasks, 1, 100)
  _ = mutex.unlock(edit tasks, 0, 200)
  expect mutex.poll(edit tasks, 1, 9000) == :enter
  _ = mutex.unlock(edit tasks, 1, 9100)
  expect mutex.typical_hold == 100
}

test "a waiter that times out leaves the others in order, wherever it stood" {
  leaver = TaskId(each(1..=4))
  var tasks = running_tasks([0, 1, 0, 1, 0])
  var mutex = held_again(edit tasks, 100)
  others = [1, 2, 3, 4].map(id => TaskId(id)).filter(id => id != leaver)
  for id in 1..=4 { _ = mutex.lock(edit tasks, TaskId(id), 100) }

  expect mutex.time_out(edit tasks, leaver) and tasks[leaver].waiting_for() is none
  expect mutex.waiters(tasks) == others

  // If it tries again, it goes to the back.
  _ = mutex.lock(edit tasks, leaver, 100)
  expect mutex.waiters(tasks) == others + [leaver]
}

test "a timeout that comes after the handoff is too late" {
  var tasks = running_tasks([0, 0])
  var mutex = held_again(edit tasks, 100)
  _ = mutex.lock(edit tasks, 1, 100)
  expect mutex.unlock(edit tasks, 0, 200) == 1
  expect not mutex.time_out(edit tasks, 1)
  expect mutex.poll(edit tasks, 1, 200) == :enter
}

// Has each owner in turn unlock, and returns the heirs.
fn drain(edit mutex: Mutex, edit tasks: [Task<Int>]) -> List<TaskId> {
  var heirs = List<TaskId>()
  while mutex.owner is some(owner) {
    _ = mutex.poll(edit tasks, owner, 100)
    if mutex.unlock(edit tasks, owner, 100) is some(heir) { heirs.push(heir) }
  }

  heirs
}

test "the lock goes round as if a waiter that timed out had never come" {
  // Every way to put seven waiters in two clusters, and every choice of the one that leaves.
  for placement in 0..1 << 7 {
    for leaver in 1..=7 {
      var tasks = running_tasks(List.filled_by(8, id => u32(((placement << 1) >> id) & 1)))
      var mutex = held_again(edit tasks, 100)
      var tasks_without = copy tasks, mutex_without = copy mutex
      for id in 1..=7 {
        _ = mutex.lock(edit tasks, TaskId(id), 100)
        if id != leaver { _ = mutex_without.lock(edit tasks_without, TaskId(id), 100) }
      }

      expect mutex.time_out(edit tasks, TaskId(leaver))
      expect drain(edit mutex, edit tasks) == drain(edit mutex_without, edit tasks_without)
    }
  }
}

test "sleepers are woken early when they would now spin, and each only once" {
  var tasks = running_tasks([0, 0, 0, 0, 0, 0])
  var mutex = held_again(edit tasks, 400)
  tasks[0].is_running = false
  for id in 1..=5 { expect mutex.lock(edit tasks, TaskId(id), 400) == :sleep }
  expect mutex.time_out(edit tasks, 1)
  expect mutex.unlock(edit tasks, 0, 800) == 2 and mutex.poll(edit tasks, 2, 800) == :enter

  tasks[2].is_running = false
  expect mutex.next_to_wake(edit tasks, 800) is none

  // Task 5 has three holds to wait, which is longer than a sleep.
  tasks[2].is_running = true
  expect List.filled_by(3, _ => mutex.next_to_wake(edit tasks, 800)) == [3, 4, none]
  expect mutex.waiters(tasks) == [3, 4, 5]
}

test "a waiter that keeps being overtaken stops once it has spun for two sleeps" {
  var tasks = running_tasks([0, 0, 1])
  var mutex = Mutex.new(0, 2, Policy { ..policy, max_overtakes: 100 })
  _ = mutex.lock(edit tasks, 0, 0)
  expect mutex.lock(edit tasks, 2, 0) == :spin

  // Tasks 0 and 1 pass the lock back and forth.
  for round in 1..=20 {
    (now, heir) = (100 * round, TaskId(round % 2))
    _ = mutex.lock(edit tasks, heir, now)
    expect mutex.unlock(edit tasks, 1 - heir, now) == heir
    expect mutex.poll(edit tasks, heir, now) == :enter
    expect mutex.poll(edit tasks, 2, now) == if now < 2000 { :spin } else { :sleep }
  }
}

test "timeouts behind a waiter don't make its wait look shorter" {
  var tasks = running_tasks([0, 0, 0, 0, 0])
  var mutex = held_again(edit tasks, 400)
  expect [1, 2, 3].map(id => mutex.lock(edit tasks, TaskId(id), 400)) == [:spin, :spin, :sleep]
  for _ in 0..5 {
    _ = mutex.lock(edit tasks, 4, 400)
    expect mutex.time_out(edit tasks, 4)
  }

  expect mutex.poll(edit tasks, 3, 400) == :sleep
  expect mutex.time_out(edit tasks, 1)
  expect mutex.poll(edit tasks, 3, 400) == :spin
}
