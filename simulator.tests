import ./workload { Script, Step }

// Round numbers, so that each test's answers can be worked out by hand. Cores 0 and 1 share a
// cluster, as do 2 and 3.
const machine = Machine {
  clusters: 2,
  cores_per_cluster: 2,
  time_slice: 10_000,
  switch_cost: 500,
  spin_step: 10,
  near_move: 20,
  far_move: 100,
}

fn on(core: Size, take steps: List<Step>) -> Script { Script { core, steps } }

fn without_locks(take scripts: List<Script>) -> Report {
  run(Workload { machine, locks: [], scripts }, record_events: true)
}

// When this kind of thing happened, and to which task.
fn Report.history(self, kind: EventKind) -> List<(Int, Int)> {
  @events.filter(event => event.kind == kind).map(event => (Int(event.at), Int(event.task)))
}

test "an empty workload takes no time" { expect without_locks([]) == Report {} }

test "tasks on different cores work side by side" {
  report = without_locks([on(0, [:work(25_000)]), on(3, [:work(1000)])])
  expect report.history(:finish) == [(1500, 1), (25_500, 0)]
  expect report.elapsed == 25_500 and report.work_cycles == 26_000
  expect report.scheduling_cycles == 1000 and report.idle_cycles == 4 * 25_500 - 27_000
}

test "tasks on one core take turns, a time slice at a time" {
  report = without_locks([on(1, [:work(15_000)]), on(1, [:work(12_000)])])
  expect report.history(:switch_in) == [(0, 0), (11_000, 1), (22_000, 0), (27_500, 1)]
  expect report.history(:finish) == [(27_500, 0), (30_000, 1)]
  expect report.scheduling_cycles == 6 * 500
}

test "a task that pauses gives its core to another" {
  report = without_locks([on(0, [:pause(5000)]), on(0, [:work(100)])])
  expect report.history(:finish) == [(1600, 1), (6000, 0)]
}

test "a pause that's shorter than a switch still takes two switches" {
  expect without_locks([on(0, [:pause(1)])]).elapsed == 1500
}

test "a run that's too long to count is refused" {
  expect without_locks([on(0, [:pause(Int.max_value())])]) fails :too_long

  unsliced = Machine { ..machine, time_slice: Int.max_value() }
  scripts: List<Script> = [on(0, [:repeat(8, [:work(1 << 60)])])]
  expect run(Workload { machine: unsliced, locks: [], scripts }) fails :too_long
}
