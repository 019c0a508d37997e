// One long hold shouldn't slow the lock for the rest of the run.
import random
import ../bench/busy { Busy }
import ../simulator
import ../workload { Lock, Machine, Workload }
import ./delayed_kernel { Load, Totals }

const two_clusters_of_32 = Machine { clusters: 2, cores_per_cluster: 32 }

// Task 0 also holds the lock for `stall`, straight after this many of its rounds.
fn with_stall(load: Busy, rounds_before: Size, stall: Size) -> Workload {
  var workload = load.workload()
  workload.scripts[0].steps = [
    load.repeat(rounds_before),
    :hold(load.lock.name, [:work(stall)]),
    load.repeat(load.rounds - rounds_before),
  ]
  workload
}

test "64 cores recover from one long hold" {
  load = Busy { rounds: 1000, work: 3000, hold: 100, machine: two_clusters_of_32 }
  report = simulator.run(with_stall(load, rounds_before: 20, stall: 5000))
  expect (report.elapsed, report.locks[0].sleeps, report.locks[0].longest_wait)
    == (9_064_980, 43_742, 29_430)
  expect simulator.run(load.workload()).elapsed == 9_021_270
}

test "64 cores don't fall into a convoy by themselves" {
  load = Busy { rounds: 1000, work: 5000, hold: 200, machine: two_clusters_of_32 }
  expect simulator.run(load.workload()).elapsed == 20_367_580
}

// The same load as above, which takes 31% longer at the default limit.
test "64 busy cores can be much quicker with no overtaking" {
  lock = Lock { name: "a", max_overtakes: 0 }
  load = Busy { rounds: 1000, work: 5000, hold: 200, machine: two_clusters_of_32, lock }
  report = simulator.run(load.workload())
  expect (report.elapsed, report.locks[0].sleeps, report.locks[0].longest_wait)
    == (15_560_890, 63_984, 15_160)
}

test "a kernel whose wakes take time recovers from one long hold" {
  totals = delayed_kernel.run(Load { wake_delay: each(50, 500, 700), rounds: 1000 })
  expect totals.elapsed < 2_200_000
  expect totals.sleeps < 50
}

// Recovery isn't promised for every quick wake, and README.md warns of this one.
test "a kernel whose tasks keep asking during the heir's wake only recovers by takeovers" {
  load = Load { wake_delay: 600, rounds: 1000 }
  expect delayed_kernel.run(load) == Totals { elapsed: 6_558_300, holds: 8000, sleeps: 6582 }
  expect delayed_kernel.run(Load { ..load, allows_takeovers: true }).sleeps < 50
}

// No rule suits every load, so these two take a fixed sample.
test "a long hold adds little but its own length to a busy run on up to 64 cores" {
  set_time_limit(120s)
  var rng = random.new(1)
  for _ in 0..100 {
    clusters = 1 << rng.below(3)
    cores = clusters * rng.between(2, 64 / clusters)
    machine = Machine { clusters: u16(clusters), cores_per_cluster: u16(cores / clusters) }
    hold = rng.between(50, 200)
    work = cores * hold * rng.between(4, 30) / 10
    load = Busy { rounds: 100, work, hold, machine }
    usual = simulator.run(load.workload()).elapsed

    (rounds_before, stall) = (rng.between(1, 20), rng.between(3000, 50_000))
    expect simulator.run(with_stall(load, rounds_before, stall)).elapsed - stall < usual + usual / 4
  }
}

test "nearly every kernel whose wakes are brief stops sleeping soon after a long hold" {
  set_time_limit(120s)
  var rng = random.new(1), recoveries = 0
  for _ in 0..100 {
    (clusters, cores_per_cluster) = (rng.between(1, 4), rng.between(2, 8))
    (cores, hold) = (clusters * cores_per_cluster, rng.between(20, 200))
    totals = delayed_kernel.run(Load {
      clusters,
      cores_per_cluster,
      wake_delay: rng.between(1, 500),
      rounds: 50,
      work: cores * (hold + 20) * rng.between(11, 50) / 10,
      hold,
      stalled_hold: rng.between(1, 10 * cores),
      stall: rng.between(3000, 50_000),
    })

    recoveries += Int(totals.sleeps <= 5 * cores)
  }

  expect recoveries >= 95
}
