// How simulated tasks ask for locks, wait for them and release them.

part of simulator

type SimulatedLock {
  mutex: Mutex,
  favorite: TaskId?,
  // What it costs to move all of its lines to another core in the same cluster, and in another.
  near_move: Cycles,
  far_move: Cycles,
  // The core whose cache has the lock's data, and that core's cluster.
  data_at: CoreId? = none,
  data_cluster: u32 = 0,
  booking: Booking = Booking {},
  // The lock that its owner got before this one, and still owns.
  outer: LockId? = none,
  depth: ProofOnly<Depth> = proof_only(Depth { value: 0 }),
  // The cores that are in a spell of spinning on it.
  spinners: List<CoreId> = [],
  // It covers each of them, which saves looking at them all whenever a waiter joins or leaves.
  ceiling: Ceiling = Ceiling {},
  totals: LockReport,
}

fn SimulatedLock.new(id: LockId, lock: Lock, machine: Machine) -> SimulatedLock fails Problem {
  two_switches = machine.switch_cost.checked_mul(2) else fail :too_long
  policy = Policy {
    sleep_cost: lock.sleep_cost else two_switches,
    max_overtakes: lock.max_overtakes,
    allows_takeovers: lock.allows_takeovers,
  }

  // A cost that's too large to count is past the horizon, and only a problem if it has to be paid.
  SimulatedLock {
    mutex: Mutex.new(id, machine.clusters, policy),
    favorite: lock.favorite,
    near_move: machine.near_move.checked_mul(lock.lines) else Int.max_value(),
    far_move: machine.far_move.checked_mul(lock.lines) else Int.max_value(),
    totals: LockReport { name: lock.name },
  }
}

inline fn SimulatedLock.present_owner(self) -> TaskId {
  @mutex.owner else panic("a mutex that has a waiter has an owner")
}

// Brings the lock's data to this core, and returns what that costs.
inline fn SimulatedLock.fetch_data(edit self, core: CoreId, cluster: u32) -> Cycles {
  source = replace(edit @data_at, core) else core
  cost = if replace(edit @data_cluster, cluster) == cluster { @near_move } else { @far_move }
  if source == core { 0 } else { cost }
}

inline fn Simulation.request(edit self, core: CoreId, id: TaskId, instruction: Instruction)
    fails Problem {
  proved require @frontier > 0, @are_all_spells_right()

  lock = instruction.lock()
  @record(id, :request(lock))
  if @locks[lock].booking.release >= @frontier { @undo_booking(lock) }
  if @locks[lock].mutex.owner is not none { return @contend(core, id, lock) }
  @enter_free(core, id, lock, instruction)
}

inline fn Simulation.enter_free(
  edit self,
  core: CoreId,
  id: TaskId,
  lock: LockId,
  instruction: Instruction,
) fails Problem {
  proved require @is_free(lock)

  // A task that enters is on record as holding the lock before any other can ask for it.
  claim after Simulation.enter(_, _, task, entered, _, _) returned _ {
    Simulation.book(id: task, lock: entered) returned true
      or Simulation.take_free(id: task, lock: entered) called
  }

  at = @enter(core, id, lock, instruction, @now)
  if @book(core, id, lock, at, instruction.work()) { return }
  @take_free(id, lock, @now)
  @work(core, id, at, instruction.work())
}

// Takes a lock that's free.
inline fn Simulation.take_free(edit self, id: TaskId, lock: LockId, at: Cycles) {
  proved require @is_free(lock)

  claim @locks[lock].mutex.owner == id

  _ = @locks[lock].mutex.lock(edit @tasks, id, at)
  note_owner(edit @locks, lock, edit @tasks[id].state)
}

// Asks for a lock that another task owns. The only way in at once is to take over.
fn Simulation.contend(edit self, core: CoreId, id: TaskId, lock: LockId) fails Problem {
  proved require @locks[lock].mutex.owner is not none, @are_all_spells_right()

  owner = @locks[lock].present_owner()
  action = @locks[lock].mutex.lock(edit @tasks, id, @now)
  @tasks[id].state.request = lock
  @tasks[id].state.requested_at = @now
  if action is :enter {
    note_takeover(edit @locks, edit @tasks, lock, owner, id)
    proof takeover_keeps_lists(lock, owner, id, old @tasks, old @locks, @tasks, @locks)
    return @take_over(core, id, lock, owner)
  }

  // A spinner's counts may have been held down only by the number of waiters.
  @interrupt_doubtful(lock)
  @begin_wait(core, id, lock, spins: action is :spin)
}

// Polls for a task that's still a waiter. As above, the only way in is to take over.
inline fn Simulation.poll(edit self, core: CoreId, id: TaskId, lock: LockId) fails Problem {
  proved require @locks[lock].mutex.owner != id, @are_all_spells_right()

  owner = @locks[lock].present_owner()
  action = @locks[lock].mutex.poll(edit @tasks, id, @now)
  if action is :enter {
    note_takeover(edit @locks, edit @tasks, lock, owner, id)
    proof takeover_keeps_lists(lock, owner, id, old @tasks, old @locks, @tasks, @locks)
    return @take_over(core, id, lock, owner)
  }

  @spin_or_sleep(core, id, lock, spins: action is :spin)
}

// The task has joined the queue, and `spins` is what the mutex told it.
inline fn Simulation.begin_wait(edit self, core: CoreId, id: TaskId, lock: LockId, spins: Bool)
    fails Problem {
  proved require if spins { @is_told_to_spin(id, lock) }

  match @countable_timeout(id) {
    // Deadlocked tasks would spin on each other for as long as the mutex let them, which may be for
    // ever. Once one of them is off its core, the rest follow, and the run can end.
    none => @spin_or_sleep(core, id, lock, spins and not @waits_for_itself(id))
    some(0) => {
      @time_out(id, lock)
      @resume_work(core, id, @now)
    }
    some(timeout) => {
      @set_timer(id, timeout)
      @spin_or_sleep(core, id, lock, spins)
    }
  }
}

// The timeout of the task's request. One that ends later than the run can count is the same as
// none.
inline fn Simulation.countable_timeout(self, id: TaskId) -> Cycles? {
  timeout = try @tasks[id].state.program.timeout()
  if timeout < @horizon - @now { timeout } else { none }
}

// Whether the task is in a ring of waits that no timeout will break.
fn Simulation.waits_for_itself(self, id: TaskId) -> Bool {
  // This saves a walk along the whole chain of waits, each time that a task joins its end.
  if not @is_waited_for(id) { return false }

  // A walk that outlasts the locks is going round a ring of other tasks.
  var blocker = id
  for _ in @locks {
    lock = @tasks[blocker].waiting_for() else return false
    if @timers.time_of(blocker) != agenda.unset { return false }
    blocker = @locks[lock].present_owner()
    if blocker == id { return true }
  }

  false
}

inline fn Simulation.is_waited_for(self, id: TaskId) -> Bool {
  var owned = @tasks[id].state.innermost
  while owned is some(lock) {
    if @locks[lock].mutex.waiter_count() > 0 { return true }
    owned = @locks[lock].outer
  }

  false
}

fn Simulation.spin_or_sleep(edit self, core: CoreId, id: TaskId, lock: LockId, spins: Bool)
    fails Problem {
  proved require if spins { @is_told_to_spin(id, lock) }

  if spins { return @spin(core, id, lock) }

  @record(id, :sleep(lock))
  @locks[lock].totals.sleeps += 1
  @sleep(core, id)
}

inline fn note_owner(edit locks: [SimulatedLock], lock: LockId, edit owner: Thread) {
  locks[lock].depth = proof_only(depth_inside(locks, owner.innermost))
  locks[lock].outer = replace(edit owner.innermost, lock)
}

// The heir was off its core, so no core is in a spell on the lock, and there's none to interrupt.
// This isn't part of `take_over`, since the lists of owned locks have to be right before any method
// of a Simulation is called.
fn note_takeover(
  edit locks: [SimulatedLock],
  edit tasks: [Task<Thread>],
  lock: LockId,
  heir: TaskId,
  taker: TaskId,
) {
  if tasks[heir].state.innermost != lock { panic("an heir gets no other lock before it enters") }
  tasks[heir].state.innermost = locks[lock].outer
  note_owner(edit locks, lock, edit tasks[taker].state)

  most_overtaken = locks[lock].mutex.most_overtaken()
  edit totals = locks[lock].totals
  totals.takeovers += 1
  totals.most_overtaken = max(totals.most_overtaken, most_overtaken)
}

// The mutex has told the task to enter, in place of this heir.
fn Simulation.take_over(edit self, core: CoreId, id: TaskId, lock: LockId, heir: TaskId)
    fails Problem {
  proved require @locks[lock].mutex.owner == id

  @record(id, :take_over(lock, heir))
  @admit(core, id, lock, @now)
}

// Has an heir enter at its next poll. Nothing can stop it once it's running, so that may be later.
fn Simulation.inherit(edit self, core: CoreId, id: TaskId, lock: LockId, at: Cycles) fails Problem {
  proved require @locks[lock].mutex.owner == id

  @locks[lock].mutex.enter_at(edit @tasks, id, at)
  @admit(core, id, lock, at)
}

// Ends the wait of an heir or a taker, and starts its critical section.
inline fn Simulation.admit(edit self, core: CoreId, id: TaskId, lock: LockId, at: Cycles)
    fails Problem {
  proved require @locks[lock].mutex.owner == id

  if @tasks[id].state.program.timeout() is not none { @cancel_timer(id) }
  @end_wait(id, lock, at)
  instruction = @tasks[id].state.program.current()
  @work(core, id, @enter(core, id, lock, instruction, at), instruction.work())
}

inline fn Simulation.end_wait(edit self, id: TaskId, lock: LockId, at: Cycles) {
  @tasks[id].state.request = none
  edit totals = @locks[lock].totals
  totals.longest_wait = max(totals.longest_wait, at - @tasks[id].state.requested_at)
}

// Starts a critical section, by fetching the lock's data. Returns the time at which that arrives.
inline fn Simulation.enter(
  edit self,
  core: CoreId,
  id: TaskId,
  lock: LockId,
  instruction: Instruction,
  start: Cycles,
) -> Cycles fails Problem {
  // Every way in comes through here, so nobody enters a lock that another task holds.
  proved require @is_free(lock)
    or (@locks[lock].mutex.owner == id and not @locks[lock].is_booked(@frontier))

  @record(id, :enter(lock))
  @tasks[id].state.program.pass(instruction)
  @tasks[id].state.program.prefetch()
  cycles = @locks[lock].fetch_data(core, @tasks[id].cluster)
  at = @end_of(start, cycles)
  @locks[lock].totals.acquisitions += 1
  @locks[lock].totals.move_cycles += cycles
  at
}

inline fn Simulation.release(edit self, core: CoreId, id: TaskId, instruction: Instruction)
    fails Problem {
  lock = instruction.lock()
  if @tasks[id].state.innermost != lock { panic("a script's sections nest") }
  overtakes_left = @locks[lock].mutex.overtakes_left()
  next_owner = @locks[lock].mutex.unlock(edit @tasks, id, @now, @locks[lock].favorite)
  @locks[lock].raise_ceiling_after_release(@tasks, id, overtakes_left)
  @tasks[id].state.innermost = @locks[lock].outer
  if next_owner is some(heir) { note_owner(edit @locks, lock, edit @tasks[heir].state) }
  @record(id, :release(lock, next_owner))
  if next_owner is some(heir) {
    @hand_over(id, lock, heir)
  } else if not @locks[lock].spinners.is_empty() {
    panic("a spinner is a waiter")
  }

  @tasks[id].state.program.pass(instruction)
  @work(core, id, @now, instruction.work())
}

fn Simulation.hand_over(edit self, id: TaskId, lock: LockId, heir: TaskId) fails Problem {
  proved require @locks[lock].mutex.owner == heir

  claim if succeeds { @are_spells_right(lock) }

  most_overtaken = @locks[lock].mutex.most_overtaken()
  is_near = @tasks[heir].cluster == @tasks[id].cluster
  edit totals = @locks[lock].totals
  totals.near_handoffs += Int(is_near)
  totals.far_handoffs += Int(not is_near)
  totals.most_overtaken = max(totals.most_overtaken, most_overtaken)

  core = @tasks[heir].state.core
  if @is_in_spell(heir) {
    at = @stop_spell(core)
    if at < @cores[core].slice_end {
      @inherit(core, heir, lock, at)
    } else {
      @schedule(core, at, :resume)
    }
  } else {
    @wake(heir)
  }

  prove @locks[lock].mutex.owner == heir
  if @tasks[heir].is_running { @interrupt_doubtful(lock) } else { @interrupt_all(lock) }
  @wake_early(lock)
}

// Wakes each sleeper that the mutex names.
inline fn Simulation.wake_early(edit self, lock: LockId) fails Problem {
  while @locks[lock].mutex.next_to_wake(edit @tasks, @now) is some(sleeper) {
    invariant @keeps_spells_right(old self) and @keeps_holds_of(old self)

    @wake(sleeper)
  }
}

// If the task is the heir, its deadline only stops anyone from taking over.
fn Simulation.time_out(edit self, id: TaskId, lock: LockId) {
  overtakes_left = @locks[lock].mutex.overtakes_left()
  if not @locks[lock].mutex.time_out(edit @tasks, id) { return }

  @locks[lock].raise_ceiling_after_timeout(overtakes_left)
  @interrupt_doubtful(lock)
  @record(id, :time_out(lock))
  @locks[lock].totals.timeouts += 1
  @end_wait(id, lock, @now)
  edit thread = @tasks[id].state
  thread.work_left = thread.program.skip_section()
}
