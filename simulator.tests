import random
import ./bench/long_spins
import ./tests/both_ways
import ./workload { Script, Step }

// Round numbers, so that each test's answers can be worked out by hand. Cores 0 and 1 share a
// cluster, as do 2 and 3.
const machine = Machine {
  clusters: 2,
  cores_per_cluster: 2,
  time_slice: 10_000,
  switch_cost: 500,
  spin_step: 10,
  near_move: 20,
  far_move: 100,
}

fn on(core: Size, take steps: List<Step>) -> Script { Script { core, steps } }

fn without_locks(take scripts: List<Script>) -> Report {
  run(Workload { machine, locks: [], scripts }, record_events: true)
}

// When this kind of thing happened, and to which task.
fn Report.history(self, kind: EventKind) -> List<(Int, Int)> {
  @events.filter(event => event.kind == kind).map(event => (Int(event.at), Int(event.task)))
}

test "an empty workload takes no time" { expect without_locks([]) == Report {} }

test "tasks on different cores work side by side" {
  report = without_locks([on(0, [:work(25_000)]), on(3, [:work(1000)])])
  expect report.history(:finish) == [(1500, 1), (25_500, 0)]
  expect report.elapsed == 25_500 and report.work_cycles == 26_000
  expect report.scheduling_cycles == 1000 and report.idle_cycles == 4 * 25_500 - 27_000
}

test "tasks on one core take turns, a time slice at a time" {
  report = without_locks([on(1, [:work(15_000)]), on(1, [:work(12_000)])])
  expect report.history(:switch_in) == [(0, 0), (11_000, 1), (22_000, 0), (27_500, 1)]
  expect report.history(:finish) == [(27_500, 0), (30_000, 1)]
  expect report.scheduling_cycles == 6 * 500
}

test "a task that pauses gives its core to another" {
  report = without_locks([on(0, [:pause(5000)]), on(0, [:work(100)])])
  expect report.history(:finish) == [(1600, 1), (6000, 0)]
}

test "a pause that's shorter than a switch still takes two switches" {
  expect without_locks([on(0, [:pause(1)])]).elapsed == 1500
}

test "a run that's too long to count is refused" {
  expect without_locks([on(0, [:pause(Int.max_value())])]) fails :too_long

  unsliced = Machine { ..machine, time_slice: Int.max_value() }
  scripts: List<Script> = [on(0, [:repeat(8, [:work(1 << 60)])])]
  expect run(Workload { machine: unsliced, locks: [], scripts }) fails :too_long
}

test "work that's too long to count is refused at once, and not a time slice at a time" {
  scripts: List<Script> = [on(0, [:work(Int.max_value())])]
  expect run(Workload { machine, locks: [], scripts }) fails :too_long
}

// Lock a protects two cache lines, and b protects one.
fn with_locks(take scripts: List<Script>) -> Report {
  locks: List<Lock> = [Lock { name: "a", lines: 2, max_overtakes: 2 }, Lock { name: "b" }]
  run(Workload { machine, locks, scripts }, record_events: true)
}

fn hold_a(cycles: Cycles) -> Step { :hold("a", [:work(cycles)]) }

test "a lock that only one core takes costs nothing" {
  report = with_locks([on(0, [:repeat(3, [hold_a(100)])])])
  expect report.locks == [LockReport { name: "a", acquisitions: 3 }, LockReport { name: "b" }]
  expect report.elapsed == 800
}

test "a brief hold is spun through, and moving its data costs more between clusters" {
  (core, move_cycles) = each((1, 40), (2, 200))
  report = with_locks([on(0, [hold_a(95)]), on(core, [hold_a(95)])])
  expect report.locks[0] == LockReport {
    name: "a",
    acquisitions: 2,
    spin_cycles: 100,
    move_cycles,
    near_handoffs: Int(core == 1),
    far_handoffs: Int(core == 2),
    longest_wait: 100,
  }

  expect report.elapsed == 500 + 100 + move_cycles + 95
}

test "the first long hold is spun on for the cost of a sleep, and later ones not at all" {
  report = with_locks([on(0, [:repeat(2, [hold_a(5000)])]), on(1, [hold_a(5000)])])
  expect report.history(:sleep(0)) == [(1500, 1), (5500, 0)]
  expect report.history(:enter(0)) == [(500, 0), (6000, 1), (11_540, 0)]
  expect report.locks[0].spin_cycles == 1000 and report.locks[0].switch_cycles == 4 * 500
  expect report.locks[0].longest_wait == 11_540 - 5500
}

test "spinners stop at their next step when the owner's time slice ends" {
  report = with_locks([
    on(0, [:work(9905), hold_a(200)]),
    on(0, [:work(3000)]),
    on(1, [:work(9953), hold_a(10)]),
    on(2, [:work(9957), hold_a(10)]),
  ])

  expect report.history(:switch_out)[0] == (10_500, 0)
  expect report.history(:sleep(0))[..2] == [(10_503, 2), (10_507, 3)]
}

test "spinners stop at their next step when the owner sleeps for another lock" {
  report = with_locks([
    on(0, [:hold("b", [:pause(5000)])]),
    on(1, [:hold("a", [:work(105), :hold("b", [])])]),
    on(2, [hold_a(10)]),
  ])

  expect report.history(:sleep(1)) == [(605, 1)] and report.history(:sleep(0)) == [(610, 2)]
}

test "a cluster keeps the lock only until a waiter outside has been overtaken enough" {
  busy: List<Step> = [:repeat(4, [hold_a(50)])]
  report = with_locks([on(0, busy), on(1, [:work(2)] + busy), on(2, [:work(1), hold_a(50)])])
  expect report.history(:enter(0)).map(((_, task)) => task) == [0, 1, 0, 2, 1, 0, 1, 0, 1]
  expect report.locks[0].most_overtaken == 2 and report.locks[0].far_handoffs == 2
}

test "a waiter times out on the cycle, whether it's spinning or asleep, and skips its section" {
  (timeout, finish) = each((0, 500), (15, 520), (3000, 4000))
  report = with_locks([on(0, [hold_a(9000)]), on(1, [:hold_within("a", timeout, [:work(77)])])])
  expect report.history(:time_out(0)) == [(500 + timeout, 1)]
  expect report.history(:finish)[0] == (finish, 1)
  expect report.work_cycles == 9000 and report.locks[0].timeouts == 1
  expect report.locks[0].longest_wait == timeout
}

test "a task that times out inside another hold keeps that lock, and goes on with it" {
  workload = Workload {
    locks: [Lock { name: "a" }, Lock { name: "b" }],
    scripts: [
      on(0, [:hold("b", [:pause(10_000)])]),
      on(4, [:work(100), :hold("a", [:hold_within("b", 4000, [:work(100)]), :work(200)])]),
      on(1, [:work(200), hold_a(100)]),
    ],
  }

  slept_once = LockReport { name: "", sleeps: 1, switch_cycles: 3000 }
  expect Report { ..both_ways.run(workload), events: [] } == Report {
    locks: [
      LockReport {
        ..slept_once,
        name: "a",
        acquisitions: 2,
        far_handoffs: 1,
        move_cycles: 150,
        longest_wait: 7100,
      },
      LockReport { ..slept_once, name: "b", acquisitions: 1, timeouts: 1, longest_wait: 4000 },
    ],
    elapsed: 13_000,
    work_cycles: 600,
    scheduling_cycles: 7500,
    idle_cycles: 89_750,
  }
}

test "a handoff has to come before the deadline, but the heir may enter after it" {
  (timeout, timeouts) = each((2000, 1), (2001, 0), (Int.max_value(), 0))
  report = with_locks([on(0, [hold_a(2000)]), on(1, [:hold_within("a", timeout, [])])])
  expect report.locks[0].timeouts == timeouts and report.locks[0].acquisitions == 2 - timeouts
}

test "costs that are too large to count are refused" {
  scripts: List<Script> = [on(0, [hold_a(1)]), on(2, [hold_a(1)])]
  locks: List<Lock> = [Lock { name: "a", lines: 1 << 50 }]
  costly =
    each(Machine { ..machine, switch_cost: 1 << 62 }, Machine { ..machine, far_move: 1 << 50 })
  expect run(Workload { machine: costly, locks, scripts }) fails :too_long
}

test "a deadlock is reported, unless a timeout breaks it" {
  forward = on(0, [:hold("a", [:work(100), :hold("b", [])])])
  backward = on(1, [:hold("b", [:work(100), :hold("a", [])])])
  expect with_locks([forward, on(3, [:work(5)]), backward]) fails :deadlock([0, 2])

  wary = on(1, [:hold("b", [:work(100), :hold_within("a", 5000, [])])])
  expect with_locks([forward, wary]).locks[0].timeouts == 1
}

// Tasks 0 and 1 each hold a lock and ask for the other's. They spin whenever the owner is running.
fn crossed(time_slice: Cycles, take second_request: Step, take bystander: Script) -> Workload {
  Workload {
    machine: Machine { ..machine, time_slice },
    locks: ["a", "b"].map(name => Lock { name, sleep_cost: Int.max_value() }),
    scripts: [
      on(0, [:hold("a", [:work(100), :hold("b", [])])]),
      on(1, [:hold("b", [:work(100), second_request])]),
      bystander,
    ],
  }
}

test "a deadlock is reported even if its tasks would spin for ever" {
  (time_slice, core) = (each(Int.max_value(), 10_000), each(2, 0))
  expect run(crossed(time_slice, hold_a(0), on(core, [:work(5)]))) fails :deadlock([0, 1])

  joined_later = crossed(time_slice, hold_a(0), on(core, [:work(50_000), hold_a(0)]))
  expect run(joined_later, record_events: true) fails :deadlock([0, 1, 2])
}

test "spinners that only a timeout can free wait for it, unless it's too far off to count" {
  report = run(crossed(10_000, :hold_within("a", 1_000_000, []), on(2, [])))
  expect report.locks[0].spin_cycles == 1_000_000 and report.locks[0].timeouts == 1

  endless = crossed(10_000, :hold_within("a", Int.max_value(), []), on(2, []))
  expect run(endless) fails :deadlock([0, 1])
}

test "a waiter whose timeout is too far off to count is one of the deadlocked tasks" {
  (timeout, stuck) = each((Int.max_value(), 3), (1_000_000_000_000_000, 2))
  workload = Workload {
    locks: [Lock { name: "a" }, Lock { name: "b" }],
    scripts: [
      on(0, [:hold("a", [:work(100), :hold("b", [])])]),
      on(1, [:hold("b", [:work(100), :hold("a", [])])]),
      on(2, [:work(500), :hold_within("a", timeout, [])]),
    ],
  }

  expected = List.filled_by(stuck, id => TaskId(id))
  expect run(workload, record_events: each(false, true)) fails Problem.deadlock(expected)
}

// What a run on the default machine says when it fails.
fn problem_text(take scripts: List<Script>, lock_names: [Text] = ["a", "b"]) -> Text {
  locks = lock_names.map(name => Lock { name })
  _ = run(Workload { locks, scripts }) catch problem { return "{problem}" }
  "no problem"
}

test "a failed run's problem is shown in plain words" {
  expect problem_text([], lock_names: ["a", "a"]) == "two locks are named a"
  expect problem_text([on(0, [:hold("c", [])])]) == "no lock is named c"
  expect problem_text([on(0, [:hold("a", [hold_a(0)])])]) == "a script takes a while it holds it"
  expect problem_text([on(8, [])]) == "the machine has no core 8"
  expect problem_text([on(0, [:work(Int.max_value())])]) == "the run takes too many cycles to count"

  forward = on(0, [:hold("a", [:work(100), :hold("b", [])])])
  backward = on(1, [:hold("b", [:work(100), :hold("a", [])])])
  expect problem_text([forward, backward]) == "tasks [0, 1] are deadlocked"
}

// Runs a workload without events. Fails if that takes much more than a step for each time slice of
// work or spinning, and a few for each request.
fn expect_few_steps(workload: Workload) -> Report {
  var simulation = Simulation.new(workload, records_events: false), steps = 0
  simulation.start_tasks()
  while simulation.advance() {
    steps += 1
    expect steps < 200_000  // This stops a slow run early.
  }

  report = simulation.into_report()
  expect report == run(workload)
  busy_cycles = report.work_cycles + report.locks.sum(lock => lock.spin_cycles)
  slices = busy_cycles / workload.machine.time_slice
  requests = report.locks.sum(lock => lock.acquisitions + lock.timeouts)
  expect steps <= 2 * slices + 10 * requests
  report
}

// These are test/long_spins.sh's runs, the first two with fewer time slices.
test "a timeout doesn't make a long spin slow to simulate" {
  report = expect_few_steps(long_spins.with_timeout(Machine { time_slice: 1_000_000_000 }))
  expect report.elapsed == 1_000_000_001_670 and report.locks[0].timeouts == 1
}

test "a favorite doesn't make a long spin slow to simulate" {
  _ = expect_few_steps(long_spins.with_favorite(Machine { time_slice: 1_000_000_000 }))
}

test "takeovers don't make a long spin slow to simulate" {
  _ = expect_few_steps(long_spins.with_takeovers())
}

// A hold is millions of polls long, and a sleep is taken to cost a few holds.
fn long_spinning(edit rng: random.Rng) -> Workload {
  unit = 100_000_000
  drawn = Machine {
    clusters: u16(rng.between(1, 3)),
    cores_per_cluster: u16(rng.between(2, 4)),
    time_slice: unit << rng.below(8),
  }

  tasks = rng.between(3, 2 * drawn.cores())
  locks = ["a", "b"].map(name => Lock {
    name,
    max_overtakes: u32(rng.below(8)),
    sleep_cost: unit * rng.between(2, 20),
    allows_takeovers: rng.chance(0.5),
    favorite: if rng.chance(0.5) { TaskId(rng.below(tasks)) } else { none },
  })

  has_timeouts = rng.chance(0.5)
  scripts = List.filled_by(tasks, id => {
    var inside: List<Step> = [:work(unit * rng.between(1, 3))]
    if rng.chance(0.1) { inside.push(:hold("b", [:work(unit)])) }
    if rng.chance(0.1) { inside.push(:pause(unit)) }
    request = if has_timeouts and rng.chance(0.4) {
      Step.hold_within("a", unit * rng.below(8), inside)
    } else {
      :hold("a", inside)
    }

    on(id % drawn.cores(), [:repeat(rng.between(1, 10), [:work(rng.below(unit)), request])])
  })

  Workload { machine: drawn, locks, scripts }
}

test "a long spin costs about a step for each time slice, whatever else the workload has" (
  seed: u64,
) {
  var rng = random.new(seed)
  _ = expect_few_steps(long_spinning(edit rng))
}
