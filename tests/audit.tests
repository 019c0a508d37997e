// Runs random workloads, and holds everything that happened to the rules in NOTES.md. The auditor
// keeps plain lists of its own, and calls none of the package's logic.
import random
import ../report { Event, LockReport, Report }
import ../workload { Lock, Machine, Script, Step, Workload }
import ./both_ways
import ./contended
import ./variations { with_favorites, with_takeovers }

// Sections only nest in the order of their locks, so there's no deadlock.
fn random_steps(edit rng: random.Rng, first_lock: Int, locks: Int) -> List<Step> {
  var steps = List<Step>()
  for _ in 0..rng.between(1, 2) {
    if first_lock < locks and rng.chance(if first_lock == 0 { 0.8 } else { 0.2 }) {
      lock = rng.between(first_lock, locks - 1)
      inside = random_steps(edit rng, lock + 1, locks)
      steps.push(match rng.below(4) {
        0 => :hold_within("{lock}", rng.below(40) * rng.below(20), inside)
        else => :hold("{lock}", inside)
      })
    } else if rng.chance(0.05) {
      steps.push(:pause(rng.below(300)))
    } else {
      steps.push(:work(rng.below(if rng.chance(0.1) { 600 } else { 30 })))
    }
  }

  steps
}

fn deadlock_free_workload(edit rng: random.Rng) -> Workload {
  machine = Machine {
    clusters: u16(rng.between(1, 3)),
    cores_per_cluster: u16(rng.between(1, 3)),
    time_slice: 1 << rng.between(3, 13),
    switch_cost: 50 * rng.below(5),
    spin_step: rng.between(1, 20),
    near_move: rng.below(4),
    far_move: rng.between(4, 12),
  }

  var locks = List<Lock>(), scripts = List<Script>()
  for id in 0..rng.between(1, 3) {
    locks.push(Lock { name: "{id}", lines: rng.below(3), max_overtakes: u32(rng.below(5)) })
  }

  for _ in 0..rng.between(2, 12) {
    steps: List<Step> = [:repeat(rng.between(1, 8), random_steps(edit rng, 0, locks.size))]
    scripts.push(Script { core: rng.below(machine.cores()), steps })
  }

  Workload { machine, locks, scripts }
}

// A timeout skips the requests that are `nested` in its section.
data Request { lock: Text, timeout: Int?, nested: Int }

fn requests_in(steps: [Step]) -> List<Request> {
  steps.flat_map(step => match step {
    :work(_) | :pause(_) => List<Request>()
    :hold(lock, inside) => requests_of_section(lock, none, inside)
    :hold_within(lock, timeout, inside) => requests_of_section(lock, timeout, inside)
    :repeat(times, inside) => List.filled(times, requests_in(inside)).flatten()
  })
}

fn requests_of_section(lock: Str, timeout: Int?, inside: [Step]) -> List<Request> {
  nested = requests_in(inside)
  [Request { lock, timeout, nested: nested.size }] + nested
}

data Waiter {
  task: Int,
  cluster: Int,
  deadline: Int?,
  overtaken: Int = 0,
  // The waiters that it found in the queue, less the times that the queue has moved up since.
  ahead: Int,
  // The same, among the waiters in its cluster.
  ahead_in_cluster: Int,
  spinning_since: Int? = none,
  has_spun_out: Bool = false,
}

data AuditedLock {
  totals: LockReport,
  owner: Int? = none,
  // The owner's wait, if it was the oldest waiter, isn't the favorite and has yet to enter.
  heir: Waiter? = none,
  waiters: List<Waiter> = [],
  // The waiters that were told to sleep, and haven't been woken.
  sleepers: List<Int> = [],
  entered_at: Int? = none,
  holds: List<Int> = [],
  data_at: Int? = none,
}

data AuditedTask {
  core: Int,
  cluster: Int,
  // Its script's requests, and how many of them it has made or skipped.
  requests: List<Request>,
  position: Int = 0,
  requested_at: Int = 0,
  is_running: Bool = false,
  is_finished: Bool = false,
  slept_for: Int? = none,
  // The cycles that it has spun since it last asked for a lock, slept or was taken over from.
  spun: Int = 0,
  // When its step of spinning ends, if it's in one.
  next_poll: Int? = none,
}

// No event marks a wake. So the auditor works out who should be woken, and holds the switches to
// that. A task that was preempted or is pausing has no `woken_at`, and may come back at any time.
data Absentee { task: Int, woken_at: Int? = none }

data AuditedCore {
  is_taken: Bool = false,
  // When its last task had left.
  free_at: Int = 0,
  // Its tasks that are neither running nor asleep on a lock, in the order that they left or woke.
  line: List<Absentee> = [],
}

data Auditor {
  workload: Workload,
  locks: List<AuditedLock>,
  tasks: List<AuditedTask>,
  cores: List<AuditedCore>,
  early_wakes: Int = 0,
  polled_takeovers: Int = 0,
  favorites: Favorites = Favorites {},
}

// The releases at which a favorite was waiting behind others, and passed them or was held back.
data Favorites { passed: Int = 0, held_back: Int = 0 }

fn Auditor.new(take workload: Workload) -> Auditor {
  width = Int(workload.machine.cores_per_cluster)
  var cores = List.filled(workload.machine.cores(), AuditedCore {})
  for task, script in workload.scripts {
    cores[script.core].line.push(Absentee { task, woken_at: 0 })
  }

  Auditor {
    locks: workload.locks.map(lock => AuditedLock { totals: LockReport { name: lock.name } }),
    tasks: workload.scripts.map(script => AuditedTask {
      core: script.core,
      cluster: script.core / width,
      requests: requests_in(script.steps),
    }),
    cores,
    workload,
  }
}

fn Auditor.observe(edit self, event: Event) {
  id = Int(event.task)
  expect @tasks[id].is_running or event.kind is :switch_in | :time_out(_)
  if @tasks[id].next_poll.take() is some(at) { expect event.at == at or event.kind is :time_out(_) }
  if event.kind is not :time_out(_) | :switch_in { @expect_nobody_overdue(event) }
  @expect_no_wake_ignored(event.at)
  match event.kind {
    :switch_in => @switch_in(id)
    :switch_out => {
      @leave_core(id, event.at + @workload.machine.switch_cost)
      @charge_switch(id)
      if @tasks[id].slept_for is none { @cores[@tasks[id].core].line.push(Absentee { task: id }) }
    }
    :finish => {
      @leave_core(id, event.at)
      @tasks[id].is_finished = true
      expect @tasks[id].position == @tasks[id].requests.size
    }
    :request(lock) => @request(id, lock, event.at)
    :spin(lock) => @spin(id, lock, event.at)
    :sleep(lock) => @sleep(id, lock, event.at)
    :time_out(lock) => @time_out(id, lock, event.at)
    :take_over(lock, heir) => @take_over(id, lock, heir, event.at)
    :enter(lock) => @enter(id, lock, event.at)
    :release(lock, heir) => {
      @release(id, lock, heir.map(task => Int(task)), event.at)
      if heir is some(task) { @wake_after_release(lock, task, event.at) }
    }
  }
}

// A cycle's timeouts come before all else on it, apart from switching in the tasks that they wake.
// But a task with a timeout of 0 may take over as it asks.
fn Auditor.expect_nobody_overdue(self, event: Event) {
  takes_over_at_once =
    event.kind is :take_over(_, _) and @tasks[event.task].requested_at == event.at
  for audited in @locks {
    expect audited.waiters.all(
      waiter => event.at < (waiter.deadline else Int.max_value())
        or (takes_over_at_once and waiter.task == event.task)
    )
  }
}

// A core isn't left empty while a task that should have been woken could run on it.
fn Auditor.expect_no_wake_ignored(self, now: Int) {
  for core in @cores {
    if not core.is_taken and core.free_at < now {
      expect core.line.all(absentee => (absentee.woken_at else now) == now)
    }
  }
}

fn Auditor.switch_in(edit self, id: Int) {
  expect not @tasks.any(other => other.is_running and other.core == @tasks[id].core)
  edit core = @cores[@tasks[id].core]
  place = core.line.find_where(absentee => absentee.task == id)
    else panic("a sleeper only comes back if it should have been woken")
  expect core.line[..place].all(absentee => absentee.woken_at is none)
  core.line.remove(place)
  core.is_taken = true

  @tasks[id].is_running = true
  @charge_switch(id)
  @tasks[id].slept_for = none
}

fn Auditor.leave_core(edit self, id: Int, free_at: Int) {
  @tasks[id].is_running = false
  edit core = @cores[@tasks[id].core]
  core.is_taken = false
  core.free_at = free_at
}

// Does nothing unless the task is asleep on this lock.
fn Auditor.wake(edit self, id: Int, lock: Int, now: Int) {
  place = @locks[lock].sleepers.find(id) else return
  @locks[lock].sleepers.remove(place)
  @cores[@tasks[id].core].line.push(Absentee { task: id, woken_at: now })
}

// Wakes the heir, and then the sleepers that NOTES.md says to wake early.
fn Auditor.wake_after_release(edit self, lock: Int, heir: Int, now: Int) {
  @wake(heir, lock, now)
  for _ in 0..2 {
    sleeper = @sleeper_to_wake(lock, now) else return
    @wake(sleeper, lock, now)
    @early_wakes += 1
  }
}

// The heir has yet to enter, so it doesn't matter whether it's running.
fn Auditor.sleeper_to_wake(self, lock: Int, now: Int) -> Int? {
  audited = @locks[lock]
  sleepers = audited.waiters.map(waiter => waiter.task).filter(task => audited.sleepers.has(task))
  if sleepers.first_where(sleeper => @is_near(sleeper, lock)) is some(near)
      and @is_wait_brief(near, lock, now) {
    return near
  }

  first = try sleepers.first()
  if @is_wait_brief(first, lock, now) { first } else { none }
}

fn Auditor.request(edit self, id: Int, lock: Int, now: Int) {
  edit task = @tasks[id]
  request = task.requests[task.position]
  expect request.lock == @workload.locks[lock].name
  task.position += 1
  task.requested_at = now
  task.spun = 0

  edit audited = @locks[lock]
  if audited.owner is none {
    audited.owner = id
  } else {
    deadline = request.timeout.map(timeout => now + timeout)
    audited.waiters.push(Waiter {
      task: id,
      cluster: task.cluster,
      deadline,
      ahead: audited.waiters.size,
      ahead_in_cluster: audited.waiters_in(task.cluster),
    })
  }
}

fn Auditor.charge_switch(edit self, id: Int) {
  if @tasks[id].slept_for is some(lock) {
    @locks[lock].totals.switch_cycles += @workload.machine.switch_cost
  }
}

// The average that NOTES.md describes.
fn recent_average(holds: [Int], sleep_cost: Int) -> Int {
  samples = holds.map(hold => min(hold, 2 * sleep_cost))
  var average = samples.first() else 0
  for sample in samples {
    step = max((sample - average).abs() / 8, 1)
    if sample > average { average += step } else if sample < average { average -= step }
  }

  average
}

fn AuditedLock.place_of(self, id: Int) -> Int {
  @waiters.find_where(waiter => waiter.task == id) else panic("the task is waiting for this lock")
}

fn AuditedLock.move_up(edit self) {
  for edit waiter in @waiters { waiter.ahead = max(waiter.ahead - 1, 0) }
}

fn AuditedLock.waiters_in(self, cluster: Int) -> Int {
  @waiters.count(waiter => waiter.cluster == cluster)
}

// If it was the oldest in its cluster, the others there move up.
fn AuditedLock.remove(edit self, place: Int) -> Waiter {
  leaver = @waiters.remove(place)
  if @waiters[..place].all(waiter => waiter.cluster != leaver.cluster) {
    for edit waiter in @waiters {
      if waiter.cluster == leaver.cluster { waiter.ahead_in_cluster -= 1 }
    }
  }

  leaver
}

fn Auditor.is_near(self, id: Int, lock: Int) -> Bool {
  @locks[lock].owner is some(owner) and @tasks[owner].cluster == @tasks[id].cluster
}

// The forecast that NOTES.md describes.
fn Auditor.holds_to_wait(self, waiter: Waiter, lock: Int) -> Int {
  audited = @locks[lock]
  by_arrival = min(waiter.ahead + 1, audited.waiters.size)
  by_cluster = min(waiter.ahead_in_cluster + 1, audited.waiters_in(waiter.cluster))
  is_near = @is_near(waiter.task, lock)
  if is_near and by_cluster <= @overtakes_left(lock) { return by_cluster }
  max(by_arrival, by_cluster) + Int(waiter.has_spun_out and not is_near) * @overtakes_left(lock)
}

fn Auditor.overtakes_left(self, lock: Int) -> Int {
  @workload.locks[lock].max_overtakes - @locks[lock].waiters[0].overtaken
}

// Whether NOTES.md's rule for spinning, with its two cutoffs, has this waiter spin.
fn Auditor.should_spin(self, id: Int, lock: Int, now: Int) -> Bool {
  @locks[lock].owner is some(owner) and @tasks[owner].is_running and @is_wait_brief(id, lock, now)
}

fn Auditor.is_wait_brief(self, id: Int, lock: Int, now: Int) -> Bool {
  sleep_cost = 2 * @workload.machine.switch_cost
  audited = @locks[lock]
  waiter = audited.waiters[audited.place_of(id)]
  recent_average(audited.holds, sleep_cost) * @holds_to_wait(waiter, lock) < sleep_cost
    and now - (audited.entered_at else now) < sleep_cost
    and now - (waiter.spinning_since else now) < 2 * sleep_cost
}

fn Auditor.spin(edit self, id: Int, lock: Int, now: Int) {
  expect @should_spin(id, lock, now) and not @can_be_taken_over(lock, now)

  // Whatever the rule says, these would be a waste of the core.
  sleep_cost = 2 * @workload.machine.switch_cost
  expect @locks[lock].owner is some(owner) and owner != id and @tasks[owner].is_running
  expect recent_average(@locks[lock].holds, sleep_cost) < sleep_cost
  expect @tasks[id].spun < 2 * sleep_cost
  place = @locks[lock].place_of(id)
  if @locks[lock].waiters[place].has_spun_out and not @is_near(id, lock) {
    expect recent_average(@locks[lock].holds, sleep_cost) * @overtakes_left(lock) < sleep_cost
  }

  @tasks[id].spun += @workload.machine.spin_step
  @tasks[id].next_poll = now + @workload.machine.spin_step
  @locks[lock].totals.spin_cycles += @workload.machine.spin_step
  edit waiter = @locks[lock].waiters[place]
  waiter.spinning_since = waiter.spinning_since else now
}

fn Auditor.sleep(edit self, id: Int, lock: Int, now: Int) {
  expect not @should_spin(id, lock, now) and not @can_be_taken_over(lock, now)

  @tasks[id].spun = 0
  @tasks[id].slept_for = lock
  edit audited = @locks[lock]
  place = audited.place_of(id)
  edit waiter = audited.waiters[place]
  spell = now - (waiter.spinning_since.take() else now)
  if spell >= 4 * @workload.machine.switch_cost { waiter.has_spun_out = true }
  audited.sleepers.push(id)
  audited.totals.sleeps += 1
}

fn Auditor.time_out(edit self, id: Int, lock: Int, now: Int) {
  if @tasks[id].requested_at == now { expect not @can_be_taken_over(lock, now) }

  edit task = @tasks[id]
  task.position += task.requests[task.position - 1].nested

  edit audited = @locks[lock]
  place = audited.place_of(id)
  expect audited.remove(place).deadline == now
  if place == 0 { audited.move_up() }
  audited.totals.timeouts += 1
  audited.totals.longest_wait = max(audited.totals.longest_wait, now - @tasks[id].requested_at)
  @wake(id, lock, now)
}

// No event marks a deadline that comes too late, so this goes by the time.
fn Auditor.can_be_taken_over(self, lock: Int, now: Int) -> Bool {
  @workload.locks[lock].allows_takeovers
    and @locks[lock].heir is some(heir)
    and not @tasks[heir.task].is_running
    and heir.overtaken < @workload.locks[lock].max_overtakes
    and now < (heir.deadline else Int.max_value())
}

fn Auditor.take_over(edit self, id: Int, lock: Int, named: Int, now: Int) {
  expect @can_be_taken_over(lock, now)
  edit audited = @locks[lock]
  heir = audited.heir.take() else panic("a lock that can be taken over has an heir")
  expect heir.task == named and audited.owner == named and audited.entered_at is none
  @tasks[named].spun = 0
  @polled_takeovers += Int(@tasks[id].requested_at < now)

  for edit waiter in audited.waiters {
    if waiter.cluster == heir.cluster { waiter.ahead_in_cluster += 1 }
  }

  audited.waiters.insert(0, Waiter { ..heir, ahead: 0, ahead_in_cluster: 0, spinning_since: none })
  place = audited.place_of(id)
  _ = audited.remove(place)
  audited.pass(place, @workload.locks[lock].max_overtakes)
  audited.owner = id
  audited.totals.takeovers += 1
}

// The lock has gone to a task that asked after this many of the waiters.
fn AuditedLock.pass(edit self, count: Int, limit: Int) {
  for edit passed in @waiters[..count] {
    passed.overtaken += 1
    expect passed.overtaken <= limit
    @totals.most_overtaken = max(@totals.most_overtaken, u32(passed.overtaken))
  }
}

fn Auditor.enter(edit self, id: Int, lock: Int, now: Int) {
  edit audited = @locks[lock]
  expect audited.owner == id
  audited.heir = none
  audited.entered_at = now
  audited.totals.acquisitions += 1
  audited.totals.longest_wait = max(audited.totals.longest_wait, now - @tasks[id].requested_at)

  if audited.data_at is some(last) and @tasks[last].core != @tasks[id].core {
    is_near = @tasks[last].cluster == @tasks[id].cluster
    cost = if is_near { @workload.machine.near_move } else { @workload.machine.far_move }
    audited.totals.move_cycles += cost * @workload.locks[lock].lines
  }

  audited.data_at = id
}

fn Auditor.release(edit self, id: Int, lock: Int, heir: Int?, now: Int) {
  edit audited = @locks[lock]
  expect audited.owner == id
  audited.holds.push(now - (audited.entered_at.take() else panic("the owner has entered")))
  audited.owner = heir
  if audited.waiters.is_empty() {
    expect heir is none
    return
  }

  limit = @workload.locks[lock].max_overtakes
  near = audited.waiters.find_where(waiter => @tasks[waiter.task].cluster == @tasks[id].cluster)
  may_pass = audited.waiters[..near else 0].all(waiter => waiter.overtaken < limit)
  is_worthwhile = @tasks[audited.waiters[near else 0].task].is_running
    or not (@workload.locks[lock].allows_takeovers or @tasks[audited.waiters[0].task].is_running)
  var at = if may_pass and is_worthwhile { near else 0 } else { 0 }
  favorite = @workload.locks[lock].favorite.map(task => Int(task))
  if audited.waiters.find_where(waiter => waiter.task == favorite) is some(place) {
    is_held_back = audited.waiters[..place].any(waiter => waiter.overtaken == limit)
    at = if is_held_back { 0 } else { place }
    @favorites.passed += Int(at > 0)
    @favorites.held_back += Int(is_held_back)
  }

  if at == 0 and heir != favorite { audited.heir = audited.waiters[0] }
  expect heir == audited.remove(at).task
  audited.move_up()

  is_near = heir is some(task) and @tasks[task].cluster == @tasks[id].cluster
  if is_near { audited.totals.near_handoffs += 1 } else { audited.totals.far_handoffs += 1 }
  audited.pass(at, limit)
}

data Audit { report: Report, early_wakes: Int, polled_takeovers: Int, favorites: Favorites }

fn audit(workload: Workload) -> Audit {
  report = both_ways.run(workload)
  var auditor = Auditor.new(workload)
  expect report.events.map(event => event.at).is_sorted()
  for at, event in report.events {
    auditor.observe(event)
    if event.kind is :take_over(lock, _) {
      expect report.events[at + 1] == Event { ..event, kind: :enter(lock) }
    }
  }

  expect auditor.tasks.all(task => task.is_finished)
  expect auditor.locks.all(lock => lock.owner is none)
  expect report.locks == auditor.locks.map(lock => lock.totals)

  locking = report.locks.sum(lock => lock.spin_cycles + lock.switch_cycles + lock.move_cycles)
  other = report.work_cycles + report.idle_cycles + report.scheduling_cycles
  expect locking + other == report.elapsed * workload.machine.cores()
  Audit {
    report,
    early_wakes: auditor.early_wakes,
    polled_takeovers: auditor.polled_takeovers,
    favorites: auditor.favorites,
  }
}

test "a random workload keeps every rule" (seed: u64) {
  var rng = random.new(seed)
  _ = audit(deadlock_free_workload(edit rng))
}

test "every rule is kept when far waiters are overtaken until they spin out" (seed: u64) {
  var rng = random.new(seed)
  _ = audit(contended.spin_out_workload(edit rng))
}

test "a random workload that allows takeovers keeps every rule" (seed: u64) {
  set_time_limit(120s)
  var rng = random.new(seed)
  _ = audit(with_takeovers(deadlock_free_workload(edit rng), edit rng))
  _ = audit(contended.crowded_workload(edit rng))
}

test "a random workload whose locks have favorites keeps every rule" (seed: u64) {
  set_time_limit(120s)
  var rng = random.new(seed)
  for usual in [
    deadlock_free_workload(edit rng),
    contended.spin_out_workload(edit rng),
    contended.crowded_workload(edit rng),
  ] {
    _ = audit(with_favorites(usual, edit rng))
  }
}

test "the crowded workloads' favorites pass others, and are held to the limit, beside takeovers" {
  set_time_limit(120s)
  var rng = random.new(1)
  audits =
    List.filled_by(30, _ => audit(with_favorites(contended.crowded_workload(edit rng), edit rng)))

  expect audits.count(
    audited => audited.favorites.passed > 0 and audited.report.locks[0].takeovers > 0
  ) >= 20
  expect audits.count(audited => audited.favorites.held_back > 0) >= 5
}

test "the crowded workloads have takeovers by waiters, up to the limit and beside timeouts" {
  set_time_limit(120s)
  var rng = random.new(1)
  workloads = List.filled_by(30, _ => contended.crowded_workload(edit rng))
  audits = workloads.map(audit)
  locks = audits.map(audited => audited.report.locks[0])

  expect audits.count(audited => audited.polled_takeovers > 0) >= 20
  expect locks.count(lock => lock.takeovers > 0 and lock.timeouts > 0) >= 10
  overtakes_left =
    List.filled_by(30, at => workloads[at].locks[0].max_overtakes - locks[at].most_overtaken)
  expect overtakes_left.count(left => left == 0) >= 5
}

test "the random workloads reach the cases that the rules are about" {
  var rng = random.new(1)
  audits = List.filled_by(100, _ => audit(deadlock_free_workload(edit rng)))
  locks = audits.flat_map(audited => audited.report.locks)

  expect audits.count(audited => audited.early_wakes > 0) >= 20
  expect locks.count(lock => lock.spin_cycles > 0 and lock.sleeps > 0) >= 30
  expect locks.count(lock => lock.timeouts > 0 and lock.most_overtaken >= 2) >= 10
}
