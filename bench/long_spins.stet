// Simulates some 10¹² cycles of long spins, beside a timeout, a favorite or takeovers.
import ../simulator
import ../workload { Lock, Machine, Script, Step, Workload }
import ./busy { Busy }

fn hold(cycles: Size) -> Step { :hold("a", [:work(cycles)]) }

pub fn with_timeout(machine: Machine = Machine {}) -> Workload {
  Workload {
    machine,
    locks: [Lock { name: "a", sleep_cost: 750_000_000_000 }],
    scripts: [
      Script { core: 0, steps: [hold(500_000_000_000)] },
      Script { core: 1, steps: [:work(100), hold(500_000_000_000)] },
      Script { core: 3, steps: [:work(300), hold(100)] },
      Script { core: 2, steps: [:work(200), :hold_within("a", 1000, [:work(100)])] },
    ],
  }
}

pub fn with_favorite(machine: Machine = Machine {}) -> Workload {
  lock = Lock { name: "a", sleep_cost: 350_000_000, favorite: 5 }
  Busy { rounds: 1000, work: 2000, hold: 100_000_000, machine, lock }.workload()
}

pub fn with_takeovers() -> Workload {
  machine = Machine { time_slice: 5_000_000_000 }
  lock = Lock { name: "a", sleep_cost: 7_500_000_000, allows_takeovers: true }
  Busy { rounds: 100, work: 2000, hold: 1_000_000_000, machine, lock, tasks_per_core: 2 }.workload()
}

fn main() {
  for workload in [with_timeout(), with_favorite(), with_takeovers()] {
    start = Clock.monotonic()
    report = simulator.run(workload)
    Log.line("simulated in {Clock.monotonic() - start}")
    Console.print("elapsed {report.elapsed}, timeouts {report.locks[0].timeouts}")
  }
}
