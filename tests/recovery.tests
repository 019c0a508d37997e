// One long hold shouldn't slow the lock for the rest of the run.
import ../report { Report }
import ../simulator
import ../workload { Lock, Machine, Script, Step, Workload }
import ./delayed_kernel { Load }

// Each of 64 cores has a task, which works and then holds the lock, 1,000 times. Task 0 also takes
// the extra steps, straight after its 20th hold.
fn on_64_cores(work: Size, hold: Size, extra: [Step] = []) -> Report {
  round: List<Step> = [:work(work), :hold("a", [:work(hold)])]
  var scripts = List.filled_by(64, core => Script { core, steps: [:repeat(1000, round)] })
  scripts[0].steps = [Step.repeat(20, round)].list() + extra + [:repeat(980, round)]
  machine = Machine { clusters: 2, cores_per_cluster: 32 }
  simulator.run(Workload { machine, locks: [Lock { name: "a" }], scripts })
}

test "64 cores recover from one long hold" {
  report = on_64_cores(3000, 100, extra: [:hold("a", [:work(5000)])])
  expect (report.elapsed, report.locks[0].sleeps, report.locks[0].longest_wait)
    == (9_064_980, 43_742, 29_430)
  expect on_64_cores(3000, 100).elapsed == 9_021_270
}

test "64 cores don't fall into a convoy by themselves" {
  expect on_64_cores(5000, 200).elapsed == 20_367_580
}

test "a kernel whose wakes take time recovers from one long hold" {
  totals = delayed_kernel.run(Load { wake_delay: each(50, 500), rounds: 1000 })
  expect totals.elapsed < 2_200_000
  expect totals.sleeps < 50
}
