// Times one of three loads. `small` and `large` simulate two million requests, by 64 tasks and by
// 10,000, and `kernel` makes a hundred million calls on mutexes. The answers go to standard output,
// so that `stet profile` can compare two builds, and the times go to the log.
import ../simulator
import ../workload { Machine }
import ./kernel
import ./workloads

const requests = 2_000_000

fn simulate(machine: Machine, task_count: Size, runs: Int) {
  workload = workloads.mixed(machine, task_count, requests, seed: 1)
  for _ in 0..runs {
    start = Clock.monotonic()
    report = simulator.run(workload)
    Log.line("simulated in {Clock.monotonic() - start}")
    Console.print("{report}")
  }
}

fn call_mutexes(runs: Int) {
  for _ in 0..runs {
    start = Clock.monotonic()
    totals = kernel.run(100_000_000)
    Log.line("called in {Clock.monotonic() - start}")
    Console.print("{totals}")
  }
}

fn main() -> u8 {
  args = Env.args()
  runs = args.get(1)?.to_int() else 1
  match args.first() else "" {
    "small" => simulate(Machine { clusters: 8, cores_per_cluster: 8 }, 64, runs)
    "large" => simulate(Machine { clusters: 16, cores_per_cluster: 16 }, 10_000, runs)
    "kernel" => call_mutexes(runs)
    else => {
      Log.line("usage: bench small|large|kernel [RUNS]")
      return 2
    }
  }

  0
}
