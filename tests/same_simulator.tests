// Runs the same workloads on the simulator and on the plain one, and compares all that they report.
import random
import ../bench/workloads
import ../report { Report }
import ../simulator
import ../workload { Lock, Machine, Problem, Script, Step, Workload }
import ./contended
import ./plain_simulator
import ./variations { with_favorites, with_takeovers }

type Outcome = finished(Report) | failed(Problem)

fn outcome_of(run: fn() -> Report fails Problem) -> Outcome {
  report = run() catch problem { return :failed(problem) }
  :finished(report)
}

fn compare(workload: Workload) -> Outcome {
  var plain = outcome_of(() => plain_simulator.run(workload))
  expect outcome_of(() => simulator.run(workload, record_events: true)) == plain
  if edit plain is :finished(report) { report.events.clear() }
  expect outcome_of(() => simulator.run(workload)) == plain
  plain
}

// Every time is a small multiple of `unit`, so ties are common, and so are steps that take no time.
type Generator { rng: random.Rng, unit: Int, scale: Int, locks: Int, may_deadlock: Bool }

// Mostly it's under `scale` units, and now and then it's up to ten times that.
fn Generator.cycles(edit self) -> Int {
  @unit * @rng.below(if @rng.chance(0.1) { 10 * @scale } else { @scale })
}

fn Generator.steps(edit self, held: [Int], depth: Int) -> List<Step> {
  List.filled_by(@rng.between(Int(depth == 0), 3), _ => @step(held, depth))
}

fn Generator.step(edit self, held: [Int], depth: Int) -> Step {
  lock = @rng.below(@locks)
  may_take = held.all(other => other < lock or (@may_deadlock and other != lock))
  if may_take and depth < 3 and @rng.chance(if held.is_empty() { 0.7 } else { 0.3 }) {
    inside = @steps(held + [lock], depth + 1)
    if @rng.chance(0.7) { return :hold("{lock}", inside) }
    return :hold_within(
      "{lock}",
      if @rng.chance(0.05) { Int.max_value() } else { @cycles() },
      inside,
    )
  }

  if depth < 2 and @rng.chance(0.1) { return :repeat(@rng.below(4), @steps(held, depth + 1)) }
  if @rng.chance(0.05) { :pause(@cycles()) } else { :work(@cycles()) }
}

// It may deadlock, and its time slice, timeouts and cost of a sleep may be the largest possible.
fn edge_case_workload(edit rng: random.Rng, unit: Int) -> Workload {
  scale = rng.between(2, 10)
  machine = Machine {
    clusters: u16(rng.between(1, 3)),
    cores_per_cluster: u16(rng.between(1, 4)),
    time_slice: if rng.chance(0.2) { Int.max_value() } else { unit * (1 << rng.below(9)) },
    switch_cost: if rng.chance(0.25) { 0 } else { unit * rng.below(4 * scale) },
    spin_step: unit * rng.between(1, 4),
    near_move: unit * rng.below(2),
    far_move: unit * rng.below(4),
  }

  locks = List.filled_by(rng.between(1, 3), id => Lock {
    name: "{id}",
    lines: rng.below(3),
    max_overtakes: u32(rng.below(5)),
    sleep_cost: match rng.below(8) {
      0 => Int.max_value()
      1..=3 => unit * rng.below(20 * scale)
      else => none
    },
  })

  var generator = Generator {
    rng: random.new(rng.next()),
    unit,
    scale,
    locks: locks.size,
    may_deadlock: rng.chance(0.4),
  }

  has_own_core = rng.chance(0.4)
  scripts = List.filled_by(
    if has_own_core { machine.cores() } else { rng.between(1, 12) },
    id => Script {
      core: if has_own_core { id } else { rng.below(machine.cores()) },
      steps: [:repeat(rng.between(1, 5), generator.steps([], 0))],
    },
  )

  Workload { machine, locks, scripts }
}

test "the simulators agree on a random workload" (seed: u64) {
  set_time_limit(120s)
  var rng = random.new(seed)
  for _ in 0..10 { _ = compare(edge_case_workload(edit rng, 1)) }
}

test "the simulators agree when far waiters spin out, and those in front time out" (seed: u64) {
  set_time_limit(120s)
  var rng = random.new(seed)
  _ = compare(contended.spin_out_workload(edit rng))
}

test "the simulators agree when a timeout gives a spinner more overtakes to expect" {
  var rng = random.new(12991255110043866290)
  _ = compare(contended.spin_out_workload(edit rng))
}

test "the simulators agree when takeovers are allowed" (seed: u64) {
  set_time_limit(120s)
  var rng = random.new(seed)
  for unit in List.filled(8, 1) + [(1 << 29) + 1, (1 << 52) + 1] {
    _ = compare(with_takeovers(edge_case_workload(edit rng, unit), edit rng))
  }

  _ = compare(with_takeovers(contended.spin_out_workload(edit rng), edit rng))
}

test "the simulators agree when takeovers are allowed on a crowded machine" (seed: u64) {
  set_time_limit(120s)
  var rng = random.new(seed)
  _ = compare(contended.crowded_workload(edit rng))
}

test "the simulators agree when locks have favorites" (seed: u64) {
  set_time_limit(120s)
  var rng = random.new(seed)
  for _ in 0..4 {
    usual = with_favorites(edge_case_workload(edit rng, 1), edit rng)
    _ = compare(usual)
    _ = compare(with_takeovers(usual, edit rng))
  }

  _ = compare(with_favorites(contended.crowded_workload(edit rng), edit rng))
}

fn compare_with_a_contended_favorite(seed: u64) {
  var rng = random.new(seed)
  _ = compare(with_favorites(contended.spin_out_workload(edit rng), edit rng))
}

test "the simulators agree when a favorite passes waiters that spin out" (seed: u64) {
  set_time_limit(120s)
  compare_with_a_contended_favorite(seed)
}

test "the simulators agree when a near favorite leaves a spinner too few overtakes to pass others" {
  compare_with_a_contended_favorite(4005577681125475192)
}

fn compare_with_large_times(seed: u64) {
  var rng = random.new(seed)
  _ = compare(
    edge_case_workload(edit rng, (1 << (rng.choice([13, 24, 29, 50, 52, 54]) else 0)) + 1)
  )
}

test "the simulators agree when times are large, or too large to count" (seed: u64) {
  compare_with_large_times(seed)
}

test "the simulators agree when an owner enters while a waiter is being switched in" {
  compare_with_large_times(2838828985218650757)
}

test "the simulators agree on a small sample of the benchmark's workloads" {
  set_time_limit(120s)
  workload = workloads.mixed(Machine { clusters: 4, cores_per_cluster: 4 }, each(16, 40), 1000, 1)
  expect compare(workload) is :finished(report) and report.locks[0].sleeps > 0
}

test "the random workloads end in every way" {
  set_time_limit(120s)
  var rng = random.new(1)
  outcomes = List.filled_by(200, _ => compare(edge_case_workload(edit rng, 1 << 52)))
  expect outcomes.count(outcome => outcome is :finished(_)) >= 20
  expect outcomes.count(outcome => outcome is :failed(:too_long)) >= 20
  expect outcomes.any(outcome => outcome is :failed(:deadlock(_)))
}

// The plain simulator would take every time slice, so this has the answer written out.
test "any workload is refused promptly if one more task has a step that can't be counted" (
  seed: u64,
) {
  var rng = random.new(seed)
  var workload = edge_case_workload(edit rng, 1)
  cores = workload.machine.cores()
  cycles = rng.between(Int.max_value() / cores, Int.max_value())
  var step = if rng.chance(0.7) { Step.work(cycles) } else { :pause(cycles) }
  if rng.chance(0.5) { step = :repeat(2, [:work(1), step]) }
  if rng.chance(0.5) { step = :hold("its own", [step]) }

  workload.locks.push(Lock { name: "its own" })
  workload.scripts.push(Script { core: rng.below(cores), steps: [:work(rng.below(500)), step] })
  expect simulator.run(workload, record_events: rng.chance(0.5)) fails :too_long
}

// Gives this timeout to every request that has none.
fn with_timeouts(steps: [Step], timeout: Int) -> List<Step> {
  steps.map(step => match step {
    :work(_) | :pause(_) => step
    :hold(name, inside) => :hold_within(name, timeout, with_timeouts(inside, timeout))
    :hold_within(name, own, inside) => :hold_within(name, own, with_timeouts(inside, timeout))
    :repeat(times, inside) => :repeat(times, with_timeouts(inside, timeout))
  })
}

test "a timeout that ends later than the run can count is the same as none" (seed: u64) {
  set_time_limit(120s)
  var rng = random.new(seed)
  for unit in [1, 1, 1, 1, 1 << 52] {
    var workload = edge_case_workload(edit rng, unit)
    if rng.chance(0.5) { workload = with_takeovers(workload, edit rng) }
    untimed = compare(workload)

    // No task asks for a lock before it has been switched in.
    shortest = (Int.max_value() - 1) / workload.machine.cores() - workload.machine.switch_cost
    timeout = if rng.chance(0.5) { shortest } else { rng.between(shortest, Int.max_value()) }
    for edit script in workload.scripts { script.steps = with_timeouts(script.steps, timeout) }
    expect compare(workload) == untimed
  }
}
