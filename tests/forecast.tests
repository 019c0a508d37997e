// The forecast allows for overtakes, so that the waiters that spin are those whose turn is close.
import random
import ../bench/busy { Busy }
import ../simulator
import ../spinsleep { Action, TaskId }
import ../workload { Lock, Machine }
import ./both_ways
import ./contended
import ./scripted_kernel { Kernel }

const far_then_near: List<u32> = [0, 1, 1, 1, 0, 0, 0]

fn first_answers(max_overtakes: u32) -> List<Action> {
  var kernel = Kernel.new(far_then_near, max_overtakes)
  kernel.lock_each([1, 2, 3, 4, 5, 6], 1000)
}

// A near waiter spins if the limit lets it overtake the far ones soon enough.
test first_answers {
  16 => [:spin, :spin, :sleep, :spin, :spin, :sleep]
  1  => [:spin, :spin, :sleep, :spin, :sleep, :sleep]
  0  => [:spin, :spin, :sleep, :sleep, :sleep, :sleep]
}

test "a far waiter gets no nearer than its place in its cluster by being overtaken" {
  var kernel = Kernel.new(far_then_near, 16)
  _ = kernel.lock_each([1, 2, 3, 4, 5, 6], 1000)
  expect kernel.unlock(0, 2000) == 4
  expect kernel.poll(3, 2000) == :sleep
}

test "a near sleeper is woken for its turn, though a far one is in front of it" {
  var kernel = Kernel.new(far_then_near, 16)
  _ = kernel.lock_each([1, 2, 3, 4, 5, 6], 1000)
  expect kernel.unlock(0, 2000) == 4
  expect kernel.named(2000) == [6]
}

test "near sleepers are woken before far ones, at any limit" {
  var kernel = Kernel.new([0, 1, 0], each(0, 16))
  kernel.add_sleepers([1, 2], 1000)
  expect kernel.named(1000) == [2, 1]
}

test "every sleeper is far if the owner has moved to a cluster that the mutex doesn't have" {
  var kernel = Kernel.new([0, 1, 0], 16)
  kernel.add_sleepers([1, 2], 1000)
  kernel.tasks[0].cluster = 2
  expect kernel.named(1000) == [1, 2]
}

test "after three timeouts, the first waiter can sleep while a later one spins" {
  var kernel = Kernel.new([0; 7])
  expect kernel.lock_each([1, 2, 3, 4], 1000) == [:spin, :spin, :sleep, :sleep]
  expect kernel.time_out(3) and kernel.time_out(2) and kernel.time_out(1)
  expect kernel.lock_each([5, 6], 1000) == [:spin, :sleep] and kernel.waiters() == [4, 5, 6]
  expect kernel.poll(4, 1000) == :sleep and kernel.poll(5, 1000) == :spin
}

test "a waiter that's moved stays filed under the cluster where it began to wait" {
  var kernel = Kernel.new([0, 1, 0])
  expect kernel.lock_each([1, 2], 1000) == [:spin, :spin]
  kernel.tasks[1].cluster = 0
  kernel.tasks[2].cluster = 1
  expect kernel.unlock(0, 2000) == 2
  expect kernel.waiters() == [1] and kernel.mutex.most_overtaken() == 1
}

test "favoring the cluster costs eight busy tasks little" {
  load = Busy { rounds: 300, work: 100, hold: 500 }
  favored = simulator.run(load.workload())
  in_order = simulator.run(Busy { ..load, lock: Lock { name: "a", max_overtakes: 0 } }.workload())
  expect favored.elapsed == 1_484_700 and favored.locks[0].sleeps == 1185
  expect in_order.elapsed == 1_366_440
}

// The times at which things happen to a far waiter.
data Wait { sleeps: List<Int> = [], wakes: List<Int> = [], inherits: Int = 0 }

// Task 1 waits, while tasks 0 and 2 pass the lock back and forth in the other cluster.
fn far_wait(max_overtakes: u32) -> Wait {
  var kernel = Kernel.new([0, 1, 0], max_overtakes), wait = Wait {}
  expect kernel.lock(1, 1000) == :spin
  var owner: TaskId = 0, now = 1000
  loop {
    other = 2 - owner
    expect kernel.lock(other, now) == :spin
    now += 1000
    heir = kernel.unlock(owner, now)
    if heir == 1 { return Wait { ..wait, inherits: now } }
    expect heir == other and kernel.poll(other, now) == :enter
    owner = other

    if kernel.named(now) == [1] {
      kernel.tasks[1].is_running = true
      wait.wakes.push(now)
    }

    if kernel.tasks[1].is_running and kernel.poll(1, now) == :sleep { wait.sleeps.push(now) }
  }
}

// Once it has spun for two sleeps, it sleeps through all but the last of its overtakes.
test far_wait {
  16 => Wait { sleeps: [7000], wakes: [16_000], inherits: 18_000 }
  8  => Wait { sleeps: [7000], wakes: [8000], inherits: 10_000 }
}

test "no far waiter burns its core, however often it may be overtaken" {
  lock = Lock { name: "a", max_overtakes: 1000 }
  workload = Busy { rounds: 300, work: 100, hold: 300, lock }.workload()
  report = both_ways.run(workload)

  // These count within each task's present wait.
  var spun = List.filled(8, 0), slept = List.filled(8, 0), most_spun = 0, most_slept = 0
  for event in report.events {
    match event.kind {
      :request(_) => {
        spun[event.task] = 0
        slept[event.task] = 0
      }
      :spin(_) => spun[event.task] += workload.machine.spin_step
      :sleep(_) => slept[event.task] += 1
      else => {}
    }

    most_spun = max(most_spun, spun[event.task])
    most_slept = max(most_slept, slept[event.task])
  }

  expect (most_spun, most_slept) == (7660, 1)
  expect report.elapsed == 814_220 and report.locks[0].sleeps == 12
}

test "a lock that 64 cores want stays busy" {
  machine = Machine { clusters: 8, cores_per_cluster: 8 }
  load = Busy { rounds: 50, work: 5000, hold: 100, machine, lock: Lock { name: "a", lines: 2 } }
  expect simulator.run(load.workload()).elapsed == 615_180
}

// These totals are the plain simulator's, given a forecast that's just the arrival count.
test "on a machine of one cluster, waiters go by their order of arrival" {
  var rng = random.new(1)
  reports = List.filled_by(300, _ => {
    var workload = contended.spin_out_workload(edit rng)
    workload.machine.cores_per_cluster *= replace(edit workload.machine.clusters, 1)
    simulator.run(workload)
  })

  locks = reports.map(report => report.locks[0])
  totals: List<Int> = [
    reports.sum(report => report.elapsed),
    locks.sum(lock => lock.spin_cycles),
    locks.sum(lock => lock.sleeps),
    locks.sum(lock => lock.timeouts),
  ]
  expect totals == [395_100, 693_898, 19_845, 578]
}
