// A running task may take over from an heir that's off its core.
import ../bench/busy { Busy }
import ../report { Event, EventKind, Report }
import ../simulator
import ../spinsleep { TaskId }
import ../workload { Lock, Machine, Script, Step, Workload }
import ./both_ways
import ./scripted_kernel { Kernel }

fn with_sleepers(
  sleepers: [TaskId] = [1, 2],
  max_overtakes: u32 = 2,
  allows_takeovers: Bool = true,
) -> Kernel {
  var kernel = Kernel.new([0, 1, 0, 0, 1, 1, 1], max_overtakes, allows_takeovers)
  kernel.add_sleepers(sleepers, 1000)
  kernel
}

test "without the option, a near sleeper is the heir, and keeps the lock" {
  var kernel = with_sleepers(allows_takeovers: false)
  expect kernel.unlock(0, 2000) == 2 and kernel.lock(3, 2000) == :sleep
}

test "running tasks take over until the heir has been overtaken enough" {
  var kernel = with_sleepers()
  expect kernel.unlock(0, 2000) == 1 and kernel.lock(3, 2000) == :enter
  expect kernel.waiters() == [1, 2] and kernel.mutex.most_overtaken() == 1
  expect kernel.unlock(3, 3000) == 1 and kernel.mutex.most_overtaken() == 1
  expect kernel.lock(0, 3000) == :enter
  expect kernel.unlock(0, 4000) == 1 and kernel.lock(3, 4000) == :sleep
  expect kernel.poll(1, 5000) == :enter
}

test "nobody takes over at a limit of 0" {
  var kernel = with_sleepers(max_overtakes: 0)
  expect kernel.unlock(0, 2000) == 1 and kernel.lock(3, 2000) == :sleep
}

test "an heir that's told that its timeout came too late keeps the lock" {
  var kernel = with_sleepers()
  expect kernel.unlock(0, 2000) == 1 and not kernel.time_out(1)
  expect kernel.lock(3, 2000) == :sleep and kernel.poll(1, 3000) == :enter
}

test "an heir that's told to enter keeps the lock, even if it then loses its core" {
  var kernel = with_sleepers()
  expect kernel.unlock(0, 2000) == 1 and kernel.poll(1, 2000) == :enter
  kernel.tasks[1].is_running = false
  expect kernel.lock(3, 2000) == :sleep and kernel.mutex.owner == 1
}

test "after a takeover, the heir times out like any waiter" {
  var kernel = with_sleepers()
  expect kernel.unlock(0, 2000) == 1 and kernel.lock(3, 2000) == :enter and kernel.time_out(1)
  expect kernel.waiters() == [2] and kernel.mutex.most_overtaken() == 1
}

test "a spinner takes over if the heir loses its core before it has polled" {
  var kernel = with_sleepers()
  expect kernel.unlock(0, 2000) == 1
  kernel.tasks[1].is_running = true
  expect kernel.lock(3, 2000) == :spin
  kernel.tasks[1].is_running = false
  expect kernel.poll(3, 2020) == :enter and kernel.waiters() == [1, 2]

  // Its hold is timed from the takeover.
  expect kernel.unlock(3, 3020) == 1 and kernel.mutex.typical_hold == 1000
}

test "a task that isn't running doesn't take over" {
  var kernel = with_sleepers()
  expect kernel.unlock(0, 2000) == 1
  kernel.tasks[3].is_running = false
  expect kernel.lock(3, 2000) == :sleep and kernel.poll(3, 2000) == :enter
}

test "nobody takes over from an heir that wasn't the oldest waiter" {
  var kernel = with_sleepers()
  kernel.tasks[2].is_running = true
  expect kernel.unlock(0, 2000) == 2 and kernel.mutex.most_overtaken() == 1
  kernel.tasks[2].is_running = false
  expect kernel.lock(3, 2000) == :sleep
}

test "the others in the heir's cluster expect it to go first again" {
  var kernel = with_sleepers([1, 2, 4, 5], max_overtakes: 16)
  expect kernel.unlock(0, 2000) == 1 and kernel.lock(6, 2000) == :enter
  expect kernel.waiters() == [1, 2, 4, 5]
  expect [1, 4, 5].map(id => kernel.poll(TaskId(id), 2000)) == [:spin, :spin, :sleep]
}

// Whether the taker is the oldest in its cluster is judged after the heir is back.
test "a taker that was next in the heir's cluster moves nobody up" {
  var kernel = with_sleepers([1, 4, 5, 6], max_overtakes: 16)
  expect kernel.unlock(0, 2000) == 1 and kernel.poll(4, 2000) == :enter
  expect kernel.waiters() == [1, 5, 6] and kernel.poll(5, 2000) == :sleep
}

test "an heir that's put back isn't a sleeper until it's told to sleep" {
  var kernel = with_sleepers([1])
  expect kernel.unlock(0, 2000) == 1 and kernel.lock(3, 2000) == :enter
  expect kernel.mutex.next_to_wake(edit kernel.tasks, 2000) is none
  kernel.tasks[3].is_running = false
  expect kernel.poll(1, 2000) == :sleep
  kernel.tasks[3].is_running = true
  expect kernel.mutex.next_to_wake(edit kernel.tasks, 2000) == 1
}

// Task 1 sleeps on the lock, and task 2 has its core by the time that it's the heir. Task 3 asks at
// 13,500, and holds for a long time.
fn stalled_heir(
  allows_takeovers: Bool,
  take heirs_hold: Step = :hold("a", [:work(100)]),
  take takers_hold: Step = :hold("a", [:work(30_000)]),
) -> Report {
  both_ways.run(Workload {
    machine: Machine { clusters: 1, cores_per_cluster: 3 },
    locks: [Lock { name: "a", allows_takeovers }],
    scripts: [
      Script { core: 0, steps: [:hold("a", [:work(10_000)])] },
      Script { core: 1, steps: [:work(5000), heirs_hold] },
      Script { core: 1, steps: [:work(20_000)] },
      Script { core: 2, steps: [:work(12_000), takers_hold] },
    ],
  })
}

test "a takeover shortens a run, and lengthens the heir's wait" {
  off = stalled_heir(false)
  expect (off.elapsed, off.locks[0].takeovers, off.locks[0].longest_wait) == (62_660, 0, 24_500)

  on = stalled_heir(true)
  lock = on.locks[0]
  expect (on.elapsed, lock.takeovers, lock.longest_wait) == (45_160, 1, 38_530)
  expect (lock.acquisitions, lock.near_handoffs, lock.far_handoffs, lock.sleeps) == (3, 2, 0, 2)
  expect on.events.filter(event => event.at == 13_500)
    == [EventKind.request(0), :take_over(0, 1), :enter(0)].map(kind => Event {
      at: 13_500,
      task: 3,
      kind,
    })
}

test "the heir's deadline comes before a takeover on the same cycle, and stands after one" {
  first = stalled_heir(true, :hold_within("a", 7000, [:work(100)]))
  expect (first.elapsed, first.locks[0].takeovers, first.locks[0].timeouts) == (62_660, 0, 0)

  later = stalled_heir(true, :hold_within("a", 7001, [:work(100)]))
  expect (later.elapsed, later.locks[0].takeovers, later.locks[0].timeouts) == (43_530, 1, 1)
  expect later.locks[0].longest_wait == 7001
}

test "a task with a timeout of 0 may take over" {
  expect stalled_heir(true, takers_hold: :hold_within("a", 0, [:work(30_000)]))
    == stalled_heir(true)
}

fn crowded(tasks_per_core: Size, allows_takeovers: Bool) -> Report {
  lock = Lock { name: "a", allows_takeovers }
  simulator.run(Busy { rounds: 300, work: 2000, hold: 100, lock, tasks_per_core }.workload())
}

test "takeovers speed up a crowded machine, and leave alone one with a core for each task" {
  (tasks_per_core, off, on, takeovers) =
    each((4, 11_431_400, 6_100_700, 492), (2, 3_878_200, 2_045_720, 2724), (1, 677_440, 677_440, 0))
  (without, report) = (crowded(tasks_per_core, false), crowded(tasks_per_core, true))
  expect (without.elapsed, without.locks[0].takeovers) == (off, 0)
  expect (report.elapsed, report.locks[0].takeovers) == (on, takeovers)
  if tasks_per_core == 4 {
    expect (without.locks[0].longest_wait, report.locks[0].longest_wait) == (58_490, 38_870)
  }
}
