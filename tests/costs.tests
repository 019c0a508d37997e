// What the lock is for: it should stay cheap for brief holds, and not waste cores during long ones.
import ../report { Report }
import ../simulator
import ../workload { Lock, Machine, Script, Step, Workload }

const adaptive = Lock { name: "a", lines: 2 }
const never_spins = Lock { ..adaptive, sleep_cost: 0 }

fn rounds(times: Size, between: Size, hold: Size) -> Step {
  :repeat(times, [:work(between), :hold("a", [:work(hold)])])
}

// Each core has one task, which runs these steps. The first task begins with `opening`. The rest
// start a little apart, so that their first requests don't come a cluster at a time.
fn contend(
  lock: Lock,
  steps: [Step],
  opening: [Step] = [],
  machine: Machine = Machine {},
) -> Report {
  scripts = List.filled_by(machine.cores(), core => Script {
    core,
    steps: (if core == 0 {
      copy opening
    } else {
      [Step.work(37 * (core % machine.cores_per_cluster))].list()
    }) + steps,
  })

  simulator.run(Workload { machine, locks: [lock], scripts })
}

// Sends every other task to sleep.
const stall: List<Step> = [:hold("a", [:pause(20_000)])]

test "brief holds need no sleeps, and go much faster for it" {
  steps = [rounds(100, 2000, 100)]
  report = contend(adaptive, steps)
  expect report.locks[0].sleeps == 0
  expect 4 * report.elapsed < contend(never_spins, steps).elapsed
}

test "long holds waste almost nothing on spinning" {
  report = contend(adaptive, [rounds(20, 2000, 20_000)])
  expect 100 * report.locks[0].spin_cycles < report.work_cycles
}

test "one stalled owner doesn't leave the lock in a convoy of sleepers" {
  steps = [rounds(200, 2000, 100)]
  report = contend(adaptive, steps, opening: stall)

  // In a convoy, every acquisition takes a sleep.
  expect 20 * report.locks[0].sleeps < report.locks[0].acquisitions
  expect 4 * report.elapsed < contend(never_spins, steps).elapsed

  // The recovery takes less time than the stall did.
  expect report.elapsed < contend(adaptive, steps).elapsed + 2 * 20_000
}

test "a queue that's too long to spin in still keeps the lock busy" {
  large = Machine { clusters: 4, cores_per_cluster: 8 }
  report = contend(adaptive, [rounds(100, 300, 100)], opening: stall, machine: large)
  expect report.elapsed < 300 * report.locks[0].acquisitions
}

test "waiters go back to spinning when long holds turn brief" {
  long_sleeps = contend(adaptive, [rounds(10, 2000, 20_000)]).locks[0].sleeps
  report = contend(adaptive, [rounds(10, 2000, 20_000), rounds(200, 2000, 100)])
  expect report.locks[0].sleeps < long_sleeps + 50
}

test "favoring the cluster at least halves the cost of moving data" {
  steps = [rounds(100, 300, 100)]
  in_order = contend(Lock { ..adaptive, max_overtakes: 0 }, steps).locks[0]
  expect in_order.most_overtaken == 0
  expect 2 * contend(adaptive, steps).locks[0].move_cycles < in_order.move_cycles
}
