// The spec's rules, for a kernel that makes any calls in any order, on any number of mutexes that
// share one table of tasks. This file is only here to be proved, and no build includes it.

import ./spinsleep { Cycles, Mutex, Policy, Task, TaskId, overtakes_are_limited, stays_sound }

pub type Kernel { mutexes: List<Mutex> = [], tasks: List<Task<Int>> = [] }
  claim every id, mutex in @mutexes { mutex.id == id and mutex.is_sound(@tasks) }
  claim every task in @tasks {
    if task.tied_to() is some(lock) { lock < @mutexes.size }
  }

pub fn Kernel.new() -> Kernel { Kernel {} }

pub fn Kernel.add_mutex(edit self, clusters: Size, policy: Policy) {
  id = u32(@mutexes.size)
  @mutexes.push(Mutex.new(id, clusters, policy))
}

// A mutex's calls name it by its position.
pub type Call =
  | add_task(u32)
  | schedule(TaskId, Scheduling)
  | lock(Size, TaskId, Cycles)
  | poll(Size, TaskId, Cycles)
  // The last is its favorite.
  | unlock(Size, TaskId, Cycles, TaskId?)
  | next_to_wake(Size, Cycles)
  | time_out(Size, TaskId)

pub data Scheduling { state: Int, cluster: u32, is_running: Bool }

// Returns the task, if the call tells one to enter or that its timeout came too late, or hands the
// lock to its favorite.
pub fn Kernel.make(edit self, call: Call) -> TaskId? {
  var told: TaskId? = none
  match call {
    :add_task(cluster) => @tasks.push(Task.new(0, cluster))
    :schedule(id, scheduling) => {
      @tasks[id].state = scheduling.state
      @tasks[id].cluster = scheduling.cluster
      @tasks[id].is_running = scheduling.is_running
    }
    :lock(lock, id, now) => {
      if @mutexes[lock].lock(edit @tasks, id, now) == :enter { told = id }
    }
    :poll(lock, id, now) => {
      if @mutexes[lock].poll(edit @tasks, id, now) == :enter { told = id }
    }
    :unlock(lock, id, now, favorite) => {
      if @mutexes[lock].unlock(edit @tasks, id, now, favorite) == favorite { told = favorite }
    }
    :next_to_wake(lock, now) => { _ = @next_to_wake(lock, now) }
    :time_out(lock, id) => {
      if not @mutexes[lock].time_out(edit @tasks, id) { told = id }
    }
  }

  prove every lock, mutex in @mutexes { mutex.is_sound(@tasks) } by {
    if call.mutex() != lock { stays_sound(mutex, old @tasks, @tasks) }
  }

  told
}

fn Kernel.next_to_wake(edit self, lock: Size, now: Cycles) -> TaskId? {
  sleeper = @mutexes[lock].next_to_wake(edit @tasks, now)
  prove every other, mutex in @mutexes { mutex.is_sound(@tasks) } by {
    if other != lock { stays_sound(mutex, old @tasks, @tasks) }
  }

  sleeper
}

fn Call.mutex(self) -> Int? {
  match self {
    :add_task(_) | :schedule(_, _) => none
    :lock(lock, _, _) | :poll(lock, _, _) | :unlock(lock, _, _, _) => lock
    :next_to_wake(lock, _) | :time_out(lock, _) => lock
  }
}

// A task asks for a lock, and then the kernel makes these calls. For as long as the task waits or
// is the heir, this counts the times that the lock goes to a task that asked after it did, by a
// handoff or a takeover. It only looks at the calls, and at who owns the lock.
pub fn Kernel.count_overtakes(
  edit self,
  lock: Size,
  waiter: TaskId,
  now: Cycles,
  calls: [Call],
) -> Int {
  claim result <= (old @mutexes)[lock].policy().max_overtakes

  _ = @make(:lock(lock, waiter, now))
  var asked_later = List<TaskId>(), overtakes = 0
  for call in calls {
    invariant lock < @mutexes.size and @mutexes[lock].policy() == (old @mutexes)[lock].policy()
    invariant overtakes <= @mutexes[lock].policy().max_overtakes
    invariant stands_at(@mutexes[lock], waiter, overtakes, asked_later)

    if (@tasks[waiter].waiting_for() else @tasks[waiter].inheriting()) != @mutexes[lock].id {
      break
    }

    proof overtakes_are_limited(@mutexes[lock], @tasks)
    owner = @mutexes[lock].owner
    _ = @make(call)
    if call is :lock(which, asker, _) and which == lock { asked_later.push(asker) }
    if @mutexes[lock].owner is some(task) and owner != task and asked_later.has(task) {
      overtakes += 1
    }

    proof overtakes_are_limited(@mutexes[lock], @tasks)

    // Taking each kind of call by itself, with a new owner and without, keeps the search short.
    prove stands_at(@mutexes[lock], waiter, overtakes, asked_later) by {
      cases call
      cases @mutexes[lock].owner == owner
    }
  }

  overtakes
}

// If the task is still waiting, the mutex has its count, and those that asked later are behind it.
// That would also be so after a takeover.
spec fn stands_at(mutex: Mutex, waiter: TaskId, overtakes: Int, asked_later: [TaskId]) -> Bool {
  if mutex.heir_overtaken() is some(times) and mutex.owner is some(heir) {
    if heir == waiter {
      return times == overtakes
        and not asked_later.has(waiter)
        and every other in mutex.order() { asked_later.has(other) }
    }

    if mutex.order().has(waiter) and asked_later.has(heir) { return false }
  }

  every place, id in mutex.order() {
    if id == waiter {
      mutex.overtaken().get(place) == overtakes and every other_place, other in mutex.order() {
        asked_later.has(other) == (other_place > place)
      }
    }
  }
}

// Whether a task that the first call tells to enter or that its timeout came too late, or hands the
// lock to as its favorite, is the owner after each of the other calls, until it releases the lock.
pub fn Kernel.keeps_lock(edit self, first: Call, calls: [Call]) -> Bool {
  claim result

  told = @make(first) else return true
  lock = first.mutex() else return false
  for call in calls {
    invariant 0 <= lock < @mutexes.size and @mutexes[lock].owner == told
    invariant not @mutexes[lock].is_open_to_takeover()

    if call is :unlock(which, id, _, _) and which == lock and id == told { return true }
    _ = @make(call)
    if @mutexes[lock].owner != told { return false }
  }

  true
}

// A task asks or polls. If that changes the owner, this says whether the waiters that a kernel then
// sees are the heir, and all the others that it saw before, in the same order.
pub fn Kernel.takeover_keeps_order(edit self, lock: Size, taker: TaskId, now: Cycles) -> Bool {
  claim result

  heir = @mutexes[lock].owner else return true
  var others = @mutexes[lock].waiters(@tasks)
  if others.find(taker) is some(place) {
    others.remove(place)
    _ = @make(:poll(lock, taker, now))
  } else {
    _ = @make(:lock(lock, taker, now))
  }

  @mutexes[lock].owner == heir or @mutexes[lock].waiters(@tasks) == [heir] + others
}

// Whether the waiters that a kernel sees after a timeout are the ones that it saw before, in the
// same order, but for the one that left.
pub fn Kernel.timeout_keeps_order(edit self, lock: Size, leaver: TaskId) -> Bool {
  claim result

  var expected = @mutexes[lock].waiters(@tasks)
  if expected.find(leaver) is some(place) { expected.remove(place) }
  _ = @make(:time_out(lock, leaver))
  @mutexes[lock].waiters(@tasks) == expected
}

// The owner releases the lock, and names a favorite. If that's the heir, this says whether the
// waiters that a kernel then sees are all the others that it saw before, in the same order.
pub fn Kernel.favorite_keeps_order(edit self, lock: Size, favorite: TaskId, now: Cycles) -> Bool {
  claim result

  owner = @mutexes[lock].owner else return true
  var others = @mutexes[lock].waiters(@tasks)
  if others.find(favorite) is some(place) { others.remove(place) }
  _ = @make(:unlock(lock, owner, now, favorite))
  @mutexes[lock].owner != favorite or @mutexes[lock].waiters(@tasks) == others
}

// The kernel makes these calls. This counts the sleepers that one lock names, until it's released.
pub fn Kernel.count_early_wakes(edit self, lock: Size, calls: [Call]) -> Int {
  claim result <= 2

  var named = 0
  for call in calls {
    invariant named == 0 or (lock < @mutexes.size and named <= @mutexes[lock].woken_early())

    if call is :unlock(which, _, _, _) and which == lock { break }
    if call is :next_to_wake(which, now) and which == lock {
      named += Int(@next_to_wake(lock, now) is not none)
    } else {
      _ = @make(call)
    }
  }

  named
}

// The owner releases the lock. Whether the same sleeper is then named if the heir has its core, and
// if it hasn't yet. So the time that a kernel takes to wake an heir keeps nobody else asleep.
pub fn Kernel.wakes_without_heir(edit self, lock: Size, now: Cycles, favorite: TaskId?) -> Bool {
  claim result

  owner = @mutexes[lock].owner else return true
  _ = @make(:unlock(lock, owner, now, favorite))
  heir = @mutexes[lock].owner else return true
  var prompt = copy @mutexes[lock], prompt_tasks = copy @tasks
  var slow = copy @mutexes[lock], slow_tasks = copy @tasks
  prompt_tasks[heir].is_running = true
  slow_tasks[heir].is_running = false
  proof stays_sound(prompt, @tasks, prompt_tasks)
  proof stays_sound(slow, @tasks, slow_tasks)
  prove prompt.rightly_woken(prompt_tasks, now) == slow.rightly_woken(slow_tasks, now)
  prompt.next_to_wake(edit prompt_tasks, now) == slow.next_to_wake(edit slow_tasks, now)
}

pub fn naming_no_waiter_is_naming_none(
  mutex: Mutex,
  tasks: [Task<Int>],
  id: TaskId,
  now: Cycles,
  favorite: TaskId,
) -> ProofOnly<Bool> {
  proved require mutex.is_sound(tasks), not mutex.order().has(favorite)

  claim result

  var named = copy mutex, named_tasks = copy tasks
  var unnamed = copy mutex, unnamed_tasks = copy tasks
  heir = named.unlock(edit named_tasks, id, now, favorite)
  usual_heir = unnamed.unlock(edit unnamed_tasks, id, now)
  proof_only(
    heir == usual_heir and identical(named, unnamed) and identical(named_tasks, unnamed_tasks)
  )
}

// The rest show that the simulator's shortcuts do what the calls that they stand for would have.

pub fn counted_hold_is_a_lock_and_an_unlock(
  mutex: Mutex,
  tasks: [Task<Int>],
  id: TaskId,
  start: Cycles,
  end: Cycles,
) -> ProofOnly<Bool> {
  require mutex.owner is none

  claim result

  var called = copy mutex, called_tasks = copy tasks, skipped = copy mutex
  action = called.lock(edit called_tasks, id, start)
  heir = called.unlock(edit called_tasks, id, end)
  skipped.count_hold(end - start)
  proof_only(
    action == :enter
      and heir is none
      and identical(called, skipped)
      and identical(called_tasks, tasks)
  )
}

pub fn uncounted_hold_leaves_no_trace(mutex: Mutex, hold: Cycles) -> ProofOnly<Bool> {
  claim result

  var skipped = copy mutex
  skipped.count_hold(hold)
  skipped.uncount_hold(mutex.typical_hold)
  proof_only(identical(skipped, mutex))
}

// The simulator calls `enter_at` for an heir, and leaves out its poll.
pub fn entering_needs_no_poll(
  mutex: Mutex,
  tasks: [Task<Int>],
  id: TaskId,
  at: Cycles,
) -> ProofOnly<Bool> {
  proved require mutex.owner == id

  claim result

  var called = copy mutex, called_tasks = copy tasks
  var skipped = copy mutex, skipped_tasks = copy tasks
  action = called.poll(edit called_tasks, id, at)
  called.enter_at(edit called_tasks, id, at)
  skipped.enter_at(edit skipped_tasks, id, at)
  proof_only(
    action == :enter and identical(called, skipped) and identical(called_tasks, skipped_tasks)
  )
}

pub fn early_spin_is_a_poll(
  mutex: Mutex,
  tasks: [Task<Int>],
  id: TaskId,
  at: Cycles,
) -> ProofOnly<Bool> {
  require mutex.owner != id

  claim result

  var called = copy mutex
  var called_tasks = copy tasks
  var skipped = copy mutex
  var skipped_tasks = copy tasks
  if not skipped.spin_from(edit skipped_tasks, id, at) { return proof_only(true) }
  action = called.poll(edit called_tasks, id, at)
  proof_only(
    action == :spin and identical(called, skipped) and identical(called_tasks, skipped_tasks)
  )
}

pub fn skipped_poll_changes_nothing(
  mutex: Mutex,
  tasks: [Task<Int>],
  id: TaskId,
  at: Cycles,
) -> ProofOnly<Bool> {
  proved require mutex.owner != id,
    mutex.should_spin(tasks, id, at),
    tasks[id].spinning_since() is not none

  claim result

  var called = copy mutex, called_tasks = copy tasks
  action = called.poll(edit called_tasks, id, at)
  proof_only(action == :spin and identical(called, mutex) and identical(called_tasks, tasks))
}
