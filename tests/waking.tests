// Which sleepers are woken early, and how many.
import ../spinsleep { TaskId }
import ./scripted_kernel { Kernel }

// Tasks 1 to 6 asked at 500, in that order, and fell asleep in the opposite one. Task 0 released
// the lock at 1,000, to task 1.
fn after_release(allows_takeovers: Bool, clusters: [u32] = [0; 7]) -> Kernel {
  var kernel = Kernel.new(clusters, allows_takeovers: allows_takeovers, first_hold: 500)
  expect kernel.lock_each([1, 2, 3, 4, 5, 6], 500) == [:spin, :spin, :spin, :spin, :spin, :sleep]

  kernel.tasks[0].is_running = false
  for id in reverse 1..=5 { expect kernel.poll(TaskId(id), 600) == :sleep }
  kernel.tasks[0].is_running = true
  expect kernel.unlock(0, 1000) == 1
  kernel
}

test "each release wakes the first two sleepers in the queue, however long they have slept" {
  var kernel = after_release(allows_takeovers: each(false, true))
  kernel.tasks[1].is_running = true
  expect kernel.named(1000) == [2, 3]
  expect kernel.poll(1, 1000) == :enter and kernel.named(1000) == []
  for id in 2..=3 { kernel.tasks[id].is_running = true }
  expect kernel.unlock(1, 1500) == 2 and kernel.named(1500) == [4, 5]
}

test "sleepers are woken while the heir is still off its core" {
  var kernel = after_release(allows_takeovers: each(false, true))
  expect kernel.named(1000) == [2, 3]
}

test "a near sleeper is woken first, and then the first sleeper of all" {
  var kernel = after_release(allows_takeovers: each(false, true), clusters: [0, 0, 1, 1, 0, 1, 1])
  expect kernel.named(1000) == [4, 2]
}

test "the first sleeper of all is woken if the near one wouldn't spin" {
  var kernel = Kernel.new([0, 1, 0, 0, 0])
  kernel.add_sleepers([1], 1000)
  expect kernel.lock_each([2, 3, 4], 1000) == [:spin, :spin, :sleep]
  expect kernel.named(1000) == [1]
}

test "nobody is woken while an owner that has entered is off its core" {
  var kernel = after_release(allows_takeovers: each(false, true))
  expect kernel.poll(1, 1000) == :enter
  kernel.tasks[1].is_running = false
  expect kernel.named(1000) == []
  kernel.tasks[1].is_running = true
  expect kernel.named(1000) == [2, 3]
}

test "an heir that's only been told that its timeout came too late hasn't entered" {
  var kernel = after_release(allows_takeovers: each(false, true))
  expect not kernel.time_out(1) and kernel.named(1000) == [2, 3]
}

test "a sleeper that polls before the heir has its core sleeps again, and has used up its wake" {
  var kernel = after_release(allows_takeovers: false)
  expect kernel.named(1000) == [2, 3] and kernel.poll(2, 1000) == :sleep
  expect kernel.named(1000) == []
}

test "a takeover doesn't start the count again" {
  var kernel = after_release(allows_takeovers: true)
  expect kernel.mutex.next_to_wake(edit kernel.tasks, 1000) == 2
  expect kernel.poll(2, 1000) == :enter and kernel.named(1000) == [3]
}
