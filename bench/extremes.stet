// Times the mutex with very short and very long queues, and the simulator with many spinners.
import ../simulator
import ../spinsleep { Mutex, Policy, Task, TaskId }
import ../workload { Lock, Machine, Script, Workload }

const rounds = 20_000_000
const clusters = 16

// In each round the owner unlocks and asks again, and its heir enters.
fn time_mutex(task_count: Size) {
  var tasks = List.filled_by(task_count, id => Task<u8>.new(0, u32(id % clusters)))
  var mutex = Mutex.new(0, clusters, Policy { sleep_cost: 3000, max_overtakes: 16 })
  for id in 0..task_count {
    tasks[id].is_running = true
    _ = mutex.lock(edit tasks, TaskId(id), 0)
  }

  var owner: TaskId = 0, spins = 0
  start = Clock.monotonic()
  for round in 0..rounds {
    now = 100 * round
    heir = mutex.unlock(edit tasks, owner, now)
    while mutex.next_to_wake(edit tasks, now) is some(sleeper) {
      spins += Int(mutex.poll(edit tasks, sleeper, now) == :spin)
    }

    spins += Int(mutex.lock(edit tasks, owner, now) == :spin)
    owner = heir else owner
    _ = mutex.poll(edit tasks, owner, now)
  }

  nanoseconds = (Clock.monotonic() - start).float_seconds() * 1e9 / F64(rounds)
  Console.print("{task_count} tasks: {nanoseconds.to_fixed(1)} ns a round, with {spins} spins")
}

fn time_simulator() {
  machine = Machine { clusters, cores_per_cluster: 16 }
  locks = List.filled_by(64, id => Lock { name: "{id}", lines: 4 })
  scripts = List.filled_by(10_000, id => Script {
    core: id % machine.cores(),
    steps: [:repeat(100, [:work(2000), :hold_within("{id % 61}", 1_000_000, [:work(200)])])],
  })

  start = Clock.monotonic()
  report = simulator.run(Workload { machine, locks, scripts })
  requests = report.locks.sum(lock => lock.acquisitions + lock.timeouts)
  Console.print(
    "simulated {requests} requests on {machine.cores()} cores in {Clock.monotonic() - start}"
  )
}

fn main() {
  for task_count in [1, 8, 1000, 1_000_000] { time_mutex(task_count) }
  time_simulator()
}
