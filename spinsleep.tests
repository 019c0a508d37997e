const policy = Policy { sleep_cost: 1000, max_overtakes: 2 }

// Task n is running in cluster clusters[n].
fn running_tasks(clusters: [u32]) -> List<Task<Int>> {
  var tasks = clusters.map(cluster => Task<Int>.new(0, cluster))
  for edit record in tasks { record.is_running = true }
  tasks
}

// A mutex that task 0 held for this long from time 0, and then took again at once.
fn held_again(edit tasks: [Task<Int>], hold: Cycles) -> Mutex {
  var mutex = Mutex.new(0, 2, policy)
  _ = mutex.lock(edit tasks, 0, 0)
  _ = mutex.unlock(edit tasks, 0, hold)
  _ = mutex.lock(edit tasks, 0, hold)
  mutex
}

test "a waiter spins through a brief hold, and is handed the lock" {
  var tasks = running_tasks([0, 0])
  var mutex = held_again(edit tasks, 100)
  expect mutex.lock(edit tasks, 1, 110) == :spin and tasks[1].waiting_for() == 0
  expect mutex.poll(edit tasks, 1, 150) == :spin
  expect mutex.unlock(edit tasks, 0, 200) == 1 and tasks[1].waiting_for() is none
  expect mutex.poll(edit tasks, 1, 210) == :enter
  expect mutex.unlock(edit tasks, 1, 310) is none and mutex.owner is none
}

test "a waiter sleeps at once if holds have been long" {
  var tasks = running_tasks([0, 0])
  var mutex = held_again(edit tasks, 1000)
  expect mutex.lock(edit tasks, 1, 1000) == :sleep
}

test "a spinner stops when the owner loses its core" {
  var tasks = running_tasks([0, 0])
  var mutex = held_again(edit tasks, 100)
  expect mutex.lock(edit tasks, 1, 110) == :spin
  tasks[0].is_running = false
  expect mutex.poll(edit tasks, 1, 111) == :sleep
}

test "a spinner stops when the hold has lasted as long as a sleep" {
  var tasks = running_tasks([0, 0])
  var mutex = held_again(edit tasks, 100)
  expect mutex.lock(edit tasks, 1, 900) == :spin
  expect mutex.poll(edit tasks, 1, 1099) == :spin
  expect mutex.poll(edit tasks, 1, 1100) == :sleep
}

test "only the front of a long queue spins, and a waiter's prospects improve as it moves up" {
  var tasks = running_tasks([0, 0, 0, 0])
  var mutex = held_again(edit tasks, 400)
  expect [1, 2, 3].map(id => mutex.lock(edit tasks, TaskId(id), 400)) == [:spin, :spin, :sleep]
  expect mutex.unlock(edit tasks, 0, 800) == 1
  expect mutex.poll(edit tasks, 3, 800) == :spin
}

test "the time that it takes to wake the heir isn't part of its hold" {
  var tasks = running_tasks([0, 0])
  var mutex = held_again(edit tasks, 100)
  _ = mutex.lock(edit tasks, 1, 100)
  _ = mutex.unlock(edit tasks, 0, 200)
  expect mutex.poll(edit tasks, 1, 9000) == :enter
  _ = mutex.unlock(edit tasks, 1, 9100)
  expect mutex.typical_hold == 100
}
