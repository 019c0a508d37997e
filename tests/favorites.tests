// A release may name a favorite, which it prefers to the other waiters.
import ../bench/busy { Busy }
import ../report { Report }
import ../simulator
import ../spinsleep { Mutex, Policy, TaskId }
import ../workload { Lock, Machine, Problem, Script, Step, Workload }
import ./both_ways
import ./scripted_kernel { Kernel }

fn with_five_waiters(allows_takeovers: Bool, max_overtakes: u32 = 16) -> Kernel {
  var kernel = Kernel.new([0, 1, 0, 1, 1, 1, 1], max_overtakes, allows_takeovers)
  expect kernel.lock_each([1, 2, 3, 4, 5], 1000) == [:spin, :spin, :sleep, :sleep, :sleep]
  kernel
}

test "a favorite that's far and asleep is the heir, for that one release" {
  var kernel = with_five_waiters(allows_takeovers: each(false, true))
  var unnamed = copy kernel
  expect unnamed.unlock(0, 2000) == 2
  expect kernel.unlock(0, 2000, favorite: 3) == 3 and kernel.waiters() == [1, 2, 4, 5]
  expect kernel.mutex.most_overtaken() == 1
  expect kernel.poll(3, 2000) == :enter and kernel.unlock(3, 3000) == 1
}

test "nobody spins on a favorite that's off its core, or takes over from it" {
  var kernel = with_five_waiters(allows_takeovers: each(false, true))
  expect kernel.unlock(0, 2000, favorite: 3) == 3
  expect kernel.poll(1, 2000) == :sleep and kernel.lock(6, 2000) == :sleep
}

test "a favorite that wasn't the oldest in its cluster only moves up the arrival counts" {
  var kernel = with_five_waiters(allows_takeovers: each(false, true))
  expect kernel.unlock(0, 2000, favorite: 3) == 3
  kernel.tasks[4].is_running = true
  expect [3, 1, 2, 4].map(id => kernel.poll(TaskId(id), 2000)) == [:enter, :spin, :spin, :sleep]
}

test "naming the releaser, an idle task or one that doesn't exist is like naming none" {
  var kernel = with_five_waiters(allows_takeovers: each(false, true))
  expect kernel.unlock(0, 2000, favorite: TaskId(each(0, 6, 7, 99, 0xffff_ffff))) == 2
}

test "naming a favorite that has timed out is like naming none" {
  var kernel = with_five_waiters(allows_takeovers: each(false, true))
  expect kernel.time_out(3) and kernel.unlock(0, 2000, favorite: 3) == 2
}

test "naming a favorite that waits for another lock is like naming none" {
  var kernel = with_five_waiters(allows_takeovers: each(false, true))
  var other = Mutex.new(1, 2, Policy { sleep_cost: 3000, max_overtakes: 16 })
  expect other.lock(edit kernel.tasks, 0, 1000) == :enter
  expect other.lock(edit kernel.tasks, 6, 1000) == :spin
  expect kernel.unlock(0, 2000, favorite: 6) == 2 and other.waiters(kernel.tasks) == [6]
}

test "nobody takes over from a favorite that was the oldest waiter" {
  var kernel = with_five_waiters(allows_takeovers: true)
  for id in 1..=2 { kernel.tasks[id].is_running = false }
  var unnamed = copy kernel
  expect kernel.unlock(0, 2000, favorite: 1) == 1 and kernel.lock(6, 2000) == :sleep
  expect unnamed.unlock(0, 2000) == 1 and unnamed.lock(6, 2000) == :enter
}

test "tasks that name each other only keep the lock until the oldest waiter is at the limit" {
  limit = u32(each(0..5))
  var kernel = with_five_waiters(allows_takeovers: each(false, true), max_overtakes: limit)
  var owner: TaskId = 0
  for _ in 0..limit {
    partner = 5 - owner
    expect kernel.unlock(owner, 2000, favorite: partner) == partner
    expect kernel.poll(partner, 2000) == :enter and kernel.lock(owner, 2000) != :enter
    owner = partner
  }

  expect kernel.mutex.most_overtaken() == limit
  expect kernel.unlock(owner, 2000, favorite: 5 - owner) == 1
}

// When the lock was entered, and by which task.
fn entries(report: Report) -> List<(Int, Int)> {
  report.events
    .filter(event => event.kind is :enter(_))
    .map(event => (Int(event.at), Int(event.task)))
}

// While task 0 holds the lock, task 1 asks from the same cluster, and then task 2 from the other.
fn near_and_far(favorite: TaskId?) -> Report {
  hold = Step.hold("a", [:work(1000)])
  both_ways.run(Workload {
    locks: [Lock { name: "a", favorite }],
    scripts: [
      Script { core: 0, steps: [hold] },
      Script { core: 1, steps: [:work(100), hold] },
      Script { core: 4, steps: [:work(200), hold] },
    ],
  })
}

test "a simulated lock goes to its favorite first, by a handoff that's near or far as usual" {
  usual = near_and_far(none)
  expect entries(usual) == [(1500, 0), (2500, 1), (3540, 2)] and usual.elapsed == 4690

  report = near_and_far(2)
  lock = report.locks[0]
  expect entries(report) == [(1500, 0), (2500, 2), (3660, 1)] and report.elapsed == 4810
  expect (lock.near_handoffs, lock.far_handoffs, lock.longest_wait) == (0, 2, 2060)
}

test "a run fails if the workload has no such task as a favorite" {
  expect near_and_far(3) fails :unknown_task(3)
  expect "{Problem.unknown_task(3)}" == "the workload has no task 3"

  unused = Workload { locks: [Lock { name: "a", favorite: 0 }], scripts: [] }
  expect simulator.run(unused) fails :unknown_task(0)
}

fn longest_wait_of(task: TaskId, report: Report) -> Int {
  var requested_at = 0, longest = 0
  for event in report.events.filter(event => event.task == task) {
    if event.kind is :request(_) { requested_at = event.at }
    if event.kind is :enter(_) { longest = max(longest, event.at - requested_at) }
  }

  longest
}

// Reports on the load without a favorite, and then with task 5 as its favorite.
fn without_and_with_favorite(load: Busy) -> (Report, Report) {
  favoring = Busy { ..load, lock: Lock { ..load.lock, favorite: 5 } }
  (both_ways.run(load.workload()), both_ways.run(favoring.workload()))
}

test "a favorite's waits are shorter, and the others' waits and the run are longer" {
  lock = Lock { name: "a", allows_takeovers: true }
  (usual, report) = without_and_with_favorite(Busy { rounds: 50, work: 2000, hold: 20_000, lock })
  expect (usual.elapsed, longest_wait_of(5, usual), usual.locks[0].longest_wait)
    == (8_625_850, 150_450, 150_800)
  expect (report.elapsed, longest_wait_of(5, report), report.locks[0].longest_wait)
    == (8_631_130, 21_500, 280_350)
}

test "with brief holds on many cores, the run is much longer, and the favorite waits longer too" {
  set_time_limit(120s)
  machine = Machine { clusters: 8, cores_per_cluster: 8 }
  (usual, report) = without_and_with_favorite(Busy { rounds: 300, work: 2000, hold: 100, machine })
  expect (usual.elapsed, longest_wait_of(5, usual)) == (2_970_110, 7770)
  expect (report.elapsed, longest_wait_of(5, report)) == (3_770_270, 8250)
}
