// Times the mutex with very short and very long queues, and the simulator on unusual workloads.
import ../simulator
import ../spinsleep { Mutex, Policy, Task, TaskId }
import ../workload { Lock, Machine, Script, Step, Workload }

const rounds = 20_000_000
const clusters = 16

// In each round the owner unlocks and asks again, and its heir enters.
fn time_mutex(task_count: Size) {
  var tasks = List.filled_by(task_count, id => Task<u8>.new(0, u32(id % clusters)))
  var mutex = Mutex.new(0, clusters, Policy { sleep_cost: 3000, max_overtakes: 16 })

  // Without a hold to go by, the whole queue would be told to spin, and stay awake for want of
  // polls.
  _ = mutex.lock(edit tasks, 0, 0)
  _ = mutex.unlock(edit tasks, 0, 100)
  for id in 0..task_count {
    tasks[id].is_running = true
    _ = mutex.lock(edit tasks, TaskId(id), 100)
  }

  var owner: TaskId = 0, spins = 0
  start = Clock.monotonic()
  for round in 2..rounds + 2 {
    now = 100 * round
    heir = mutex.unlock(edit tasks, owner, now)
    while mutex.next_to_wake(edit tasks, now) is some(sleeper) {
      spins += Int(mutex.poll(edit tasks, sleeper, now) == :spin)
    }

    spins += Int(mutex.lock(edit tasks, owner, now) == :spin)
    owner = heir else owner
    _ = mutex.poll(edit tasks, owner, now)
  }

  nanoseconds = (Clock.monotonic() - start).float_seconds() * 1e9 / F64(rounds)
  Console.print("{task_count} tasks: {nanoseconds.to_fixed(1)} ns a round, with {spins} spins")
}

// The tasks are dealt out over the cores, and each takes one of the locks, over and over.
fn uniform(
  machine: Machine,
  tasks: Size,
  locks: Size,
  times: Size,
  lock: Lock = Lock { name: "" },
) -> Workload {
  scripts = List.filled_by(tasks, id => {
    request = Step.hold_within("{id % locks}", 1_000_000, [:work(200)])
    Script { core: id % machine.cores(), steps: [:repeat(times, [:work(2000), request])] }
  })

  Workload { machine, locks: List.filled_by(locks, id => Lock { ..lock, name: "{id}" }), scripts }
}

fn time_simulator(title: Str, workload: Workload, runs: Int = 1, record_events: Bool = false) {
  var elapsed = 0
  start = Clock.monotonic()
  for _ in 0..runs { elapsed += simulator.run(workload, record_events).elapsed }
  Console.print("{title}: {elapsed} cycles in {Clock.monotonic() - start}")
}

fn main() {
  for task_count in [1, 8, 1000, 1_000_000] { time_mutex(task_count) }

  small = Machine {}
  large = Machine { clusters, cores_per_cluster: 16 }
  always_spins = Lock { name: "", sleep_cost: Int.max_value() }
  time_simulator("100,000 tiny runs", uniform(small, 2, 1, 1), runs: 100_000)
  time_simulator("one task", uniform(small, 1, 1, 5_000_000))
  time_simulator("many busy locks", uniform(large, 10_000, 61, 100))
  time_simulator("255 spinners", uniform(large, 256, 1, 50, always_spins))
  time_simulator(
    "65,536 cores",
    uniform(Machine { clusters: 256, cores_per_cluster: 256 }, 65_536, 4000, 5),
  )
  time_simulator("free switches", uniform(Machine { ..large, switch_cost: 0 }, 1000, 8, 1000))
  time_simulator("short slices", uniform(Machine { ..small, time_slice: 50 }, 20, 4, 5000))
  time_simulator("recorded", uniform(small, 8, 1, 10_000), record_events: true)
}
