// Runs the same eight tasks under four settings, to show what each of the lock's choices saves.
// Then it crowds the machine, to show what takeovers do.
import ../simulator
import ../workload { Lock, Machine, Script, Step, Workload }

// A task mostly bumps a counter, which is brief. Now and then it writes to a journal, which is
// long, and it gives up on that if the wait is too long.
const steps: List<Step> = [
  :repeat(5, [
    :repeat(200, [:work(900), :hold("counter", [:work(80)])]),
    :hold_within("journal", 150_000, [:work(25_000)]),
  ]),
]

// Both locks take their settings from `lock`.
fn compare(title: Str, lock: Lock) {
  machine = Machine { clusters: 2, cores_per_cluster: 4 }
  report = simulator.run(Workload {
    machine,
    locks: [
      Lock { ..lock, name: "counter", lines: 2 },
      Lock { ..lock, name: "journal", lines: 16 },
    ],
    scripts: List.filled_by(machine.cores(), core => Script { core, steps }),
  })

  Console.print("{title}\n{report}\n")
}

// Four tasks share each of the eight cores, and all of them want one lock.
fn crowd(title: Str, allows_takeovers: Bool) {
  machine = Machine { clusters: 2, cores_per_cluster: 4 }
  busy: List<Step> = [:repeat(300, [:work(2000), :hold("counter", [:work(100)])])]
  report = simulator.run(Workload {
    machine,
    locks: [Lock { name: "counter", allows_takeovers }],
    scripts: List.filled_by(4 * machine.cores(), id => Script {
      core: id % machine.cores(),
      steps: busy,
    }),
  })

  Console.print("{title}\n{report}\n")
}

fn main() {
  usual = Lock { name: "" }
  compare("Spin or sleep", usual)
  compare("Always sleep", Lock { ..usual, sleep_cost: 0 })
  compare("Spin whenever the owner is running", Lock { ..usual, sleep_cost: Int.max_value() })
  compare("Spin or sleep, with no overtaking", Lock { ..usual, max_overtakes: 0 })
  crowd("Four tasks to a core, with no takeovers", allows_takeovers: false)
  crowd("Four tasks to a core, with takeovers", allows_takeovers: true)
}
