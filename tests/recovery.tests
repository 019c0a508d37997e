// One long hold shouldn't slow the lock for the rest of the run.
import random
import ../report { Report }
import ../simulator
import ../workload { Lock, Machine, Script, Step, Workload }
import ./delayed_kernel { Load, Totals }

// Each of 64 cores has a task, which works and then holds the lock, 1,000 times. Task 0 also takes
// the extra steps, straight after its 20th hold.
fn on_64_cores(work: Size, hold: Size, extra: [Step] = []) -> Report {
  round: List<Step> = [:work(work), :hold("a", [:work(hold)])]
  var scripts = List.filled_by(64, core => Script { core, steps: [:repeat(1000, round)] })
  scripts[0].steps = [Step.repeat(20, round)].list() + extra + [:repeat(980, round)]
  machine = Machine { clusters: 2, cores_per_cluster: 32 }
  simulator.run(Workload { machine, locks: [Lock { name: "a" }], scripts })
}

test "64 cores recover from one long hold" {
  report = on_64_cores(3000, 100, extra: [:hold("a", [:work(5000)])])
  expect (report.elapsed, report.locks[0].sleeps, report.locks[0].longest_wait)
    == (9_064_980, 43_742, 29_430)
  expect on_64_cores(3000, 100).elapsed == 9_021_270
}

test "64 cores don't fall into a convoy by themselves" {
  expect on_64_cores(5000, 200).elapsed == 20_367_580
}

test "a kernel whose wakes take time recovers from one long hold" {
  totals = delayed_kernel.run(Load { wake_delay: each(50, 500, 700), rounds: 1000 })
  expect totals.elapsed < 2_200_000
  expect totals.sleeps < 50
}

// Recovery isn't promised for every quick wake, and README.md warns of this one.
test "one in which tasks keep asking during the heir's wake only recovers by takeovers" {
  load = Load { wake_delay: 600, rounds: 1000 }
  expect delayed_kernel.run(load) == Totals { elapsed: 6_558_300, holds: 8000, sleeps: 6582 }
  expect delayed_kernel.run(Load { ..load, allows_takeovers: true }).sleeps < 50
}

// No rule suits every load, so these two take a fixed sample.
test "a long hold adds little but its own length to a busy run on up to 64 cores" {
  set_time_limit(120s)
  var rng = random.new(1)
  for _ in 0..100 {
    clusters = 1 << rng.below(3)
    cores = clusters * rng.between(2, 64 / clusters)
    machine = Machine { clusters: u16(clusters), cores_per_cluster: u16(cores / clusters) }
    hold = rng.between(50, 200)
    work = cores * hold * rng.between(4, 30) / 10
    round: List<Step> = [:work(work), :hold("a", [:work(hold)])]
    scripts = List.filled_by(cores, core => Script { core, steps: [:repeat(100, round)] })
    var workload = Workload { machine, locks: [Lock { name: "a" }], scripts }
    usual = simulator.run(workload).elapsed

    (before, stall) = (rng.between(1, 20), rng.between(3000, 50_000))
    workload.scripts[0].steps = [
      :repeat(before, round),
      :hold("a", [:work(stall)]),
      :repeat(100 - before, round),
    ]
    expect simulator.run(workload).elapsed - stall < usual + usual / 4
  }
}

test "nearly every kernel whose wakes are brief stops sleeping soon after a long hold" {
  set_time_limit(120s)
  var rng = random.new(1), recoveries = 0
  for _ in 0..100 {
    (clusters, cores_per_cluster) = (rng.between(1, 4), rng.between(2, 8))
    (cores, hold) = (clusters * cores_per_cluster, rng.between(20, 200))
    totals = delayed_kernel.run(Load {
      clusters,
      cores_per_cluster,
      wake_delay: rng.between(1, 500),
      rounds: 50,
      work: cores * (hold + 20) * rng.between(11, 50) / 10,
      hold,
      stalled_hold: rng.between(1, 10 * cores),
      stall: rng.between(3000, 50_000),
    })

    recoveries += Int(totals.sleeps <= 5 * cores)
  }

  expect recoveries >= 95
}
