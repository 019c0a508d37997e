// A kernel mutex that decides whether each waiter should spin or sleep.
//
// The mutex only decides. Each call is given the kernel's table of tasks and the time, and returns
// what the kernel should do. Calls on one mutex have to be made one at a time, as they would be
// under its wait lock, and always with the same table. The time mustn't go backward.
//
// terms.stet defines the terms in the claims, and proved.stet puts the calls together. A kernel
// needs nothing in shortcuts.stet, which is for the simulator.

pub module

part shortcuts, terms, proofs/spinsleep

import ./chain { all_but, only_entries_of }
import ./sleepers { Sleepers, first_sleeper_of, first_sleeper_under }
import ./spinning { Holds, Outlook }
import ./task { Ticket, is_filed_under }
import ./wait_queue { WaitQueue, after_handoff, queue_stays_sound, sizes_are_counts }

pub type Cycles = spinning.Cycles
pub type Task<State: Owned> = task.Task<State>
pub type TaskId = task.TaskId

pub data Policy {
  // What it costs to switch a task off its core and back on. With 0, nobody ever spins.
  sleep_cost: Cycles,
  // How many times a waiter may be overtaken. With 0, the lock goes round in order of arrival.
  max_overtakes: u32,
  // Whether a running task may take the lock from an heir that's off its core.
  allows_takeovers: Bool = false,
}

// What a task that wants the lock should do next.
pub type Action =
  | enter  // It has the lock.
  | spin   // It should stay on its core, and poll at its next step.
  | sleep  // It should leave its core, and poll when it's woken.

// The most sleepers that are woken early from one release to the next. A release moves the queue up
// by one, so two are enough to gain on it.
const max_early_wakes = 2

// A mutex has one for as long as the lock may be taken over whenever its heir is off its core.
data Opening {
  // The heir's own count, which it takes back into the queue.
  heir_overtakes: u32,
}

pub type Mutex {
  pub readonly id: u32,
  pub readonly owner: TaskId? = none,
  // The average of recent holds, which is none until the first has ended.
  pub readonly typical_hold: Cycles? = none,
  sleep_cost: Cycles,
  // When the owner was told to enter. A hold is timed from here and not from the handoff, or the
  // time that it takes to wake a sleeper would make holds look long, and send the next waiter to
  // sleep too.
  entered_at: Cycles? = none,
  // Whether `entered_at` may be in the future, which only the simulator can arrange.
  is_told_early: Bool = false,
  takeover_opening: Opening? = none,
  // The sleepers that have been named since the last release.
  early_wakes: u8 = 0,
  queue: WaitQueue,
  sleepers: Sleepers,
}
  // Nobody waits for a lock that's free.
  claim @owner is not none or @queue.size == 0
  claim @owner is not none or (@entered_at is none and @early_wakes == 0)
  // Nobody takes over without the option, from a task that has entered, or past the limit.
  claim if @takeover_opening is some(opening) {
    @queue.allows_takeovers
      and @owner is not none
      and @entered_at is none
      and opening.heir_overtakes < @queue.max_overtakes
  }
  claim every method { @id == old @id and @policy() == (old self).policy() }
  // Only a release starts the count of early wakes again.
  claim every method except [unlock, next_to_wake] { @early_wakes == old @early_wakes }

// Mutexes that share a table of tasks need different ids. Clusters are numbered from 0.
pub fn Mutex.new(id: u32, clusters: Size, policy: Policy) -> Mutex {
  claim result.id == id and result.policy() == policy
  claim result.owner is none and result.typical_hold is none

  Mutex {
    id,
    sleep_cost: policy.sleep_cost,
    queue: WaitQueue.new(clusters, policy.max_overtakes, policy.allows_takeovers),
    sleepers: Sleepers.new(),
  }
}

// Takes the lock if it's free or can be taken over, and otherwise puts the task in the queue.
pub fn Mutex.lock<State: Owned>(
  edit self,
  edit tasks: [Task<State>],
  id: TaskId,
  now: Cycles,
) -> Action {
  require @owner != id, tasks[id].cluster < @clusters()
  require tasks[id].waiting_for() is none, tasks[id].inheriting() is none
  spec was_sound = (old self).is_sound(old tasks)
  spec takes_over = (old self).should_take_over(old tasks, id)

  claim never allocates
  claim if was_sound { @is_still_sound(old tasks, tasks) }
  claim only_concerns_both(id, if takes_over { old @owner } else { none }, old tasks, tasks)
  claim (result == :enter) == (old @owner is none or takes_over)
  claim @owner == if result == :enter { id } else { old @owner }
  claim @heir_overtaken() == if result == :enter { none } else { (old self).heir_overtaken() }
  claim @entered_at == if result == :enter { now } else { old @entered_at }
  claim @typical_hold == old @typical_hold

  // A task that takes over overtakes the heir and all of the waiters.
  claim if was_sound and takes_over {
    waiters = (old self).order()
    @is_taken_over_from(old self, waiters + [id], (old self).overtaken() + [0], waiters.size)
      and @has_put_back(old self, old tasks, tasks)
      and @has_made_room(id, old self, old tasks)
  }

  // A task that has to wait goes to the back, and nobody moves up.
  claim if not takes_over {
    sleeping = (old self).sleeping()
    @queue.advances == old @queue.advances
      and @order() == (old self).order() + (if result == :enter { [] } else { [id] })
      and @overtaken() == (old self).overtaken() + (if result == :enter { [] } else { [0] })
      and @sleeping() == (if result == :sleep { sleeping.with_key(id) } else { sleeping })
      and every cluster: u32 {
        @queue.advances_in(cluster) == (old @queue).advances_in(cluster)
      }
  }

  claim if result != :enter {
    ticket = tasks[id].ticket()
    @raw_arrival_count(ticket) == 1 + old @waiter_count()
      and @raw_cluster_count(ticket) == 1 + (old self).waiter_count_in(tasks[id].cluster)
  }

  claim if result != :enter {
    tasks[id].waiting_for() == @id
      and tasks[id].entry.cluster == tasks[id].cluster
      and not tasks[id].has_spun_out()
  }

  // It spins exactly when the rule says to, and otherwise sleeps.
  spec holds = (old self).holds_for_newcomer(old tasks, (old tasks)[id].cluster)
  claim (result == :spin) == (old self).is_wait_brief(old tasks, holds, now)
  claim tasks[id].spinning_since() == if result == :spin { now } else { none }

  // Whatever the rule says, it doesn't spin on an owner that's off its core, or through long holds.
  claim if result == :spin { @owner is some(owner) and tasks[owner].is_running }
  claim if result == :spin and @typical_hold is some(typical) { typical < @sleep_cost }
  claim if result == :spin and @typical_hold is some(typical) {
    typical * @holds_for(tasks, tasks[id]) < @sleep_cost
  }

  if @owner is none {
    @owner = id
    @entered_at = now
    return :enter
  }

  @queue.push(edit tasks, id)
  spec queued = tasks
  tasks[id].entry.mutex = @id
  tasks[id].entry.activity = :undecided
  proof if was_sound { queue_stays_sound(@queue, queued, tasks) }
  prove if was_sound { @is_still_sound(old tasks, tasks) }
  prove if was_sound {
    every cluster: u32 {
      if (old @queue).oldest_in(old tasks, cluster) is some(oldest) {
        oldest != id and @queue.oldest_in(tasks, cluster) == oldest
      }
    }
  }

  if @try_take_over(edit tasks, id, now) { return :enter }
  @decide(edit tasks, id, now)
}

// Tells a task what to do now, after a step of spinning or after it's woken.
pub fn Mutex.poll<State: Owned>(
  edit self,
  edit tasks: [Task<State>],
  id: TaskId,
  now: Cycles,
) -> Action {
  require tasks[id].waits_for(@id) or @owner == id
  spec was_sound = (old self).is_sound(old tasks)
  spec takes_over = (old self).should_take_over(old tasks, id)

  claim never allocates
  claim if was_sound { @is_still_sound(old tasks, tasks) }
  claim only_concerns_both(id, if takes_over { old @owner } else { none }, old tasks, tasks)
  claim (takes_over or identical(@queue, old @queue)) and @typical_hold == old @typical_hold
  claim @owner == if takes_over { id } else { old @owner }
  claim (result == :enter) == (@owner == id)
  claim @heir_overtaken() == if result == :enter { none } else { (old self).heir_overtaken() }
  claim @entered_at == if result == :enter { old @entered_at else now } else { old @entered_at }

  // A waiter that takes over overtakes the heir, and just those that were in front of it.
  claim if was_sound and takes_over {
    (old self).order().find(id) is some(place)
      and @is_taken_over_from(old self, (old self).order(), (old self).overtaken(), place)
      and @has_put_back(old self, old tasks, tasks)
      and @has_made_room(id, old self, old tasks)
  }

  // Any other spins exactly when the rule says to, and otherwise sleeps.
  claim if @owner != id {
    (result == :spin) == (old self).should_spin(old tasks, id, now)
  }

  claim if @owner != id {
    since = (old tasks)[id].spinning_since() else now
    tasks[id].spinning_since() == if result == :spin { since } else { none }
  }

  // It has spun out once it's told to sleep after a spell of two sleeps. Its places don't change.
  claim {
    was = (old tasks)[id]
    spins_out =
      result == :sleep and was.spinning_since() is some(since) and now - since >= 2 * @sleep_cost
    tasks[id].ticket() == Ticket { ..was.ticket(), has_spun_out: was.has_spun_out() or spins_out }
  }

  claim if was_sound {
    sleeping = (old self).sleeping()
    @sleeping() == if result == :sleep { sleeping.with_key(id) } else { sleeping.without(id) }
  }

  // Spinners stop by their next step once the owner is taken off its core.
  claim if result == :spin { @owner is some(owner) and tasks[owner].is_running }

  // And they only spin if recent holds are shorter than a sleep, as are all that they expect.
  claim if result == :spin and @typical_hold is some(typical) { typical < @sleep_cost }
  claim if result == :spin and @typical_hold is some(typical) {
    typical * @holds_for(tasks, tasks[id]) < @sleep_cost
  }

  // Whatever the rule says, nobody spins again just to be overtaken for as long as a sleep.
  claim if result == :spin { not @would_spin_in_vain(tasks, id) }

  if @owner == id {
    @admit_owner(edit tasks, id, now)
    return :enter
  }

  if @try_take_over(edit tasks, id, now) { return :enter }
  @decide(edit tasks, id, now)
}

// An owner that has entered already may be using its entry to wait for another mutex.
inline fn Mutex.admit_owner<State: Owned>(
  edit self,
  edit tasks: [Task<State>],
  id: TaskId,
  at: Cycles,
) {
  proved require @owner == id
  spec was_sound = (old self).is_sound(old tasks)

  claim if was_sound { @is_still_sound(old tasks, tasks) }

  if @entered_at is not none { return }
  @entered_at = at
  @takeover_opening = none
  if @queue.allows_takeovers { tasks[id].entry.activity = :not_waiting }
}

// Gives a waiter the lock, and makes the heir a waiter again, if the rule for takeovers says to.
inline fn Mutex.try_take_over<State: Owned>(
  edit self,
  edit tasks: [Task<State>],
  id: TaskId,
  now: Cycles,
) -> Bool {
  spec was_sound = (old self).is_sound(old tasks) and (old self).order().has(id)

  claim result == (old self).should_take_over(old tasks, id)
  claim if not result { identical(self, old self) and identical(tasks, old tasks) }
  claim if was_sound { @is_still_sound(old tasks, tasks) }
  claim only_concerns_both(id, old @owner, old tasks, tasks)
  claim if was_sound and result {
    (old self).order().find(id) is some(place)
      and @is_taken_over_from(old self, (old self).order(), (old self).overtaken(), place)
      and @has_put_back(old self, old tasks, tasks)
      and @has_made_room(id, old self, old tasks)
  }

  opening = @takeover_opening else return false
  heir = @present_owner()
  if tasks[heir].is_running or not tasks[id].is_running { return false }

  prove if was_sound { tasks[heir].inheriting() == @id and not @order().has(heir) }
  @queue.put_back(edit tasks, heir, opening.heir_overtakes)
  prove if was_sound and (old self).order().find(id) is some(place) {
    @order().find(id) == place + 1
  }

  @queue.let_pass(edit tasks, id)
  prove if was_sound { @queue.is_sound(tasks) }
  prove if was_sound { @has_made_room(id, old self, old tasks) }
  prove if was_sound {
    only_entries_of([heir] + (old self).order(), old tasks, tasks)
  }

  @end_wait(edit tasks, id)
  spec ended = tasks
  tasks[heir].entry.activity = :undecided
  @owner = id
  @entered_at = now
  @takeover_opening = none
  proof if was_sound {
    queue_stays_sound(@queue, ended, tasks)
    takeover_keeps_sound(old self, old tasks, self, tasks, heir, id)
  }

  true
}

// Tells a waiter whether to spin, and keeps the count of sleepers in step with its activity.
inline fn Mutex.decide<State: Owned>(
  edit self,
  edit tasks: [Task<State>],
  id: TaskId,
  now: Cycles,
) -> Action {
  spec was_sound = (old self).is_sound(old tasks) and (old self).order().has(id)
  claim if was_sound { @is_still_sound(old tasks, tasks) } by {
    queue_stays_sound(@queue, old tasks, tasks)
  }

  claim only_concerns(id, old tasks, tasks)

  activity = tasks[id].entry.activity
  since = if activity is :spinning { tasks[id].entry.spinning_since } else { now }
  owner_is_running = tasks[@present_owner()].is_running
  if @would_spin(tasks, id, now, owner_is_running, spun_for: now - since) {
    if activity is :asleep { @sleepers.remove(id) }
    tasks[id].entry.activity = :spinning
    tasks[id].entry.spinning_since = since
    return :spin
  }

  if activity is not :asleep { @sleepers.add(id) }
  tasks[id].entry.activity = :asleep
  if activity is :spinning and not spinning.has_patience(now - since, @sleep_cost) {
    tasks[id].entry.has_spun_out = true
  }

  :sleep
}

// Clears the entry of a task that has left the queue.
inline fn Mutex.end_wait<State: Owned>(edit self, edit tasks: [Task<State>], id: TaskId) {
  spec was_sound = (old @sleepers).is_sound()
    and (old self).sleeping().has(id) == ((old tasks)[id].entry.activity is :asleep)
  claim if was_sound {
    @sleepers.is_sound() and @sleeping() == (old self).sleeping().without(id)
  }

  claim if @queue.is_sound(old tasks) { @queue.is_sound(tasks) }

  if tasks[id].entry.activity is :asleep { @sleepers.remove(id) }
  tasks[id].entry.activity = :not_waiting
}

inline fn Mutex.would_spin<State: Owned>(
  self,
  tasks: [Task<State>],
  id: TaskId,
  now: Cycles,
  owner_is_running: Bool,
  spun_for: Cycles,
) -> Bool {
  claim result
    == (owner_is_running
      and @are_holds_brief(@holds_for(tasks, tasks[id]), now)
      and spun_for < 2 * @sleep_cost)

  outlook = Outlook {
    owner_is_running,
    typical_hold: @typical_hold else 0,
    expected_holds: @queue.holds_for(tasks[id].ticket(), tasks[@present_owner()].cluster),
    held_for: @held_for(now),
    spun_for,
  }

  spinning.should_spin(outlook, @sleep_cost)
}

inline fn Mutex.present_owner(self) -> TaskId {
  @owner else panic("a mutex that has a waiter has an owner")
}

inline fn Mutex.held_for(self, now: Cycles) -> Cycles {
  entered_at = @entered_at else now
  if now >= entered_at { return now - entered_at }
  if @is_told_early { 0 } else { panic("the time has gone backward") }
}

// Releases the lock. If anyone is waiting, it's handed straight to one of them, and that task is
// returned. The kernel has to wake it if it's asleep. If takeovers are allowed, it may be a waiter
// again by the time that it polls.
//
// If the favorite is waiting for this lock, it's the heir, unless that would overtake a waiter more
// often than the limit. Nobody takes over from it. Naming any other task is like naming none.
pub fn Mutex.unlock<State: Owned>(
  edit self,
  edit tasks: [Task<State>],
  id: TaskId,
  now: Cycles,
  favorite: TaskId? = none,
) -> TaskId? {
  require @owner == id, tasks[id].cluster < @clusters()
  spec was_sound = (old self).is_sound(old tasks)

  claim never allocates
  claim if was_sound { @is_still_sound(old tasks, tasks) }
  claim only_concerns(result, old tasks, tasks)
  claim @owner == result and @entered_at is none and @woken_early() == 0
  claim (result is none) == (old @waiter_count() == 0)
  claim old @entered_at is some(entered_at)
    and @typical_hold == spinning.average_with(old @typical_hold, now - entered_at, @sleep_cost)

  // Only a handoff within the releaser's cluster, or to the favorite, uses up an overtake.
  claim if was_sound and @overtakes_left() < old @overtakes_left() {
    @overtakes_left() == old @overtakes_left() - 1
      and result is some(heir)
      and (tasks[heir].entry.cluster == tasks[id].cluster or favorite == heir)
  }

  // The heir was a waiter, and has overtaken just those that were in front of it.
  claim if was_sound and result is some(heir) {
    (old self).order().find(heir) is some(place)
      and heir == (old @queue).rightful_heir(old tasks, tasks[id].cluster, favorite)
      and @order() == (old self).order().without(place)
      and @overtaken() == after_handoff((old self).overtaken(), place)
      and @sleeping() == (old self).sleeping().without(heir)
      and @has_moved_up(1, old self, old tasks, tasks)
  }

  // Only the limit holds back a favorite that's waiting, and the oldest then goes first.
  claim if was_sound and favorite is some(named) and (old self).order().has(named) {
    result == if old @overtakes_left() > 0 { named } else { (old self).order()[0] }
  }

  // The heir's cluster moves up, unless it's a favorite that wasn't the oldest there.
  claim if was_sound and result is some(heir) {
    home = tasks[heir].entry.cluster
    moves_up = favorite != heir or (old @queue).oldest_in(old tasks, home) == heir
    @has_moved_up_in(home, Int(moves_up), old self)
  }

  // It can only be taken over from if it was the oldest, isn't the favorite, and is under the
  // limit.
  claim if was_sound {
    times = old @most_overtaken()
    is_open = @policy().allows_takeovers
      and result is not none
      and result == (old self).order().first()
      and result != favorite
      and times < @policy().max_overtakes
    @heir_overtaken() == if is_open { times } else { none }
  }

  entered_at = @entered_at.take() else panic("a task unlocks only after it's been told to enter")
  @count_hold(now - entered_at)
  @early_wakes = 0
  oldest = @queue.first()
  oldest_overtakes = @queue.overtakes
  @owner = @queue.pop(edit tasks, tasks[id].cluster, @waiting_favorite(tasks, favorite))
  if @owner is some(heir) {
    @make_heir(edit tasks, heir)
    @takeover_opening = @opening_against(heir, favorite, oldest, oldest_overtakes)
  }

  // These keep the search short.
  prove if was_sound { only_entries_of((old self).order(), old tasks, tasks) }
  prove if was_sound {
    every other: TaskId {
      @order().has(other) == (other < tasks.size and tasks[other].waits_for(@id))
    }
  }

  prove if was_sound { @is_sound(tasks) }
  @owner
}

// Adds a hold to the average. That's all that a lock and an unlock leave behind if no other call
// comes between them, so the simulator also calls this in their place.
internal inline fn Mutex.count_hold(edit self, hold: Cycles) {
  @typical_hold = spinning.average_with(@typical_hold, hold, @sleep_cost)
}

// A release may name any task, but only one that's waiting for this lock counts.
inline fn Mutex.waiting_favorite<State: Owned>(
  self,
  tasks: [Task<State>],
  favorite: TaskId?,
) -> TaskId? {
  named = try favorite
  if named < tasks.size and tasks[named].waits_for(@id) { named } else { none }
}

// Ends the wait of a task that has been handed the lock. If takeovers are allowed, its entry stays
// with this mutex, in case it has to go back in the queue.
inline fn Mutex.make_heir<State: Owned>(edit self, edit tasks: [Task<State>], heir: TaskId) {
  claim if @queue.is_sound(old tasks) { @queue.is_sound(tasks) }

  @end_wait(edit tasks, heir)
  if @queue.allows_takeovers { tasks[heir].entry.activity = :inheriting }
}

// The rule for whether a new heir can be taken over from. The last two are from before the handoff.
inline fn Mutex.opening_against(
  self,
  heir: TaskId,
  favorite: TaskId?,
  oldest: TaskId?,
  oldest_overtakes: u32,
) -> Opening? {
  is_open = @queue.allows_takeovers
    and oldest == heir
    and favorite != heir
    and oldest_overtakes < @queue.max_overtakes
  if is_open { Opening { heir_overtakes: oldest_overtakes } } else { none }
}

// Returns a sleeper that would now choose to spin, for the kernel to wake. After an unlock, wake
// the heir, and then call this until it returns none. It names at most two from one release to the
// next, and may take a step for each waiter that's awake.
//
// Without it the lock is still correct, but one long hold can slow it for good. Each heir has to be
// woken in turn, and meanwhile newcomers fall asleep behind it, so the queue never drains.
pub fn Mutex.next_to_wake<State: Owned>(
  edit self,
  edit tasks: [Task<State>],
  now: Cycles,
) -> TaskId? {
  spec was_sound = (old self).is_sound(old tasks)

  claim never allocates
  claim if was_sound { @is_still_sound(old tasks, tasks) }
  claim if was_sound { only_concerns(none, old tasks, tasks) }
  claim only_concerns(result, old tasks, tasks)
  claim identical(self, Mutex { ..old self, sleepers: @sleepers, early_wakes: @early_wakes })
  claim @woken_early() == (old self).woken_early() + Int(result is not none)
  claim if result is none { identical(self, old self) and identical(tasks, old tasks) }

  // It names just the one that the rule says to, or nobody if the rule does.
  claim if was_sound { result == (old self).rightly_woken(old tasks, now) }

  // So it only names a task that's asleep in this queue, and only once for each sleep.
  claim if was_sound and result is some(id) {
    @order().has(id)
      and (old self).sleeping().has(id)
      and not @sleeping().has(id)
      and @sleeping() == (old self).sleeping().without(id)
  }

  // It passes over no sleeper that's in front of that one and filed under the same cluster.
  claim if was_sound and result is some(id) and @order().find(id) is some(place) {
    every other in @order()[..place] {
      not (@sleeping().has(other) and is_filed_under(tasks[id].entry.cluster, other, tasks))
    }
  }

  // And it doesn't wake one just to be overtaken for as long as a sleep.
  claim if was_sound and result is some(id) { not @would_spin_in_vain(tasks, id) }

  id = try @sleeper_to_wake(tasks, now)
  @sleepers.remove(id)
  @early_wakes += 1
  tasks[id].entry.activity = :undecided
  id
}

// A near sleeper's turn may come long before that of a far one in front of it.
inline fn Mutex.sleeper_to_wake<State: Owned>(self, tasks: [Task<State>], now: Cycles) -> TaskId? {
  claim if @is_sound(tasks) { result == @rightly_woken(tasks, now) }

  if @sleepers.count == 0 or @early_wakes >= max_early_wakes { return none }

  // An heir that's on its way to its core should be there by the time that a sleeper is. If they
  // waited for it, a kernel whose wakes take any time would never wake one early.
  owner = tasks[@present_owner()]
  owner_is_running = owner.is_running or @entered_at is none
  if @queue.first_sleeper_in(tasks, owner.cluster) is some(near)
      and @would_spin(tasks, near, now, owner_is_running, spun_for: 0) {
    return near
  }

  first = try @queue.first_sleeper(tasks)
  if @would_spin(tasks, first, now, owner_is_running, spun_for: 0) { first } else { none }
}

// Takes a waiter whose time has run out off the queue. Returns false if it's too late, because the
// lock has been handed to it. Nobody can then take over, so it has to poll, and unlock as any owner
// does.
pub fn Mutex.time_out<State: Owned>(edit self, edit tasks: [Task<State>], id: TaskId) -> Bool {
  require tasks[id].waits_for(@id) or @owner == id
  spec was_sound = (old self).is_sound(old tasks)

  claim never allocates
  claim if was_sound { @is_still_sound(old tasks, tasks) }
  claim only_concerns(id, old tasks, tasks)
  claim @owner == old @owner and @entered_at == old @entered_at
  claim @typical_hold == old @typical_hold
  claim @overtakes_left() >= old @overtakes_left()
  claim result == (@owner != id)
  claim @heir_overtaken() == if result { (old self).heir_overtaken() } else { none }
  claim if not result {
    identical(self, Mutex { ..old self, takeover_opening: none }) and identical(tasks, old tasks)
  }

  // The others keep their order, and their counts of overtakes.
  claim if was_sound and result {
    (old self).order().find(id) is some(place)
      and @order() == (old self).order().without(place)
      and @overtaken() == (old self).overtaken().without(place)
      and @sleeping() == (old self).sleeping().without(id)
      and @has_moved_up(Int(place == 0), old self, old tasks, tasks)
      and @has_moved_up_in(
        tasks[id].entry.cluster,
        Int((old @queue).oldest_in(old tasks, tasks[id].entry.cluster) == id),
        old self,
      )
  }

  if @owner == id {
    @takeover_opening = none
    return false
  }

  @queue.remove(edit tasks, id)
  @end_wait(edit tasks, id)

  // These keep the search short.
  prove if was_sound { only_entries_of((old self).order(), old tasks, tasks) }
  prove if was_sound { @is_sound(tasks) }
  true
}

pub fn Mutex.clusters(self) -> Size { @queue.clusters() }

pub fn Mutex.waiter_count(self) -> Size { @queue.size }

// The waiters, in the order that they arrived.
pub fn Mutex.waiters<State: Owned>(self, tasks: [Task<State>]) -> List<TaskId> {
  claim if @is_sound(tasks) { result == @order() }

  @queue.list(tasks)
}

// The most times that any of the present waiters has been overtaken.
pub fn Mutex.most_overtaken(self) -> u32 { @queue.overtakes }

// How many more times the oldest waiter may be overtaken.
internal fn Mutex.overtakes_left(self) -> u32 { @queue.max_overtakes - @queue.overtakes }
