// The mutex written the slow and obvious way, for tests to compare the real one with. It keeps its
// waiters in a list, and shares none of the package's logic.
import ../spinsleep { Action, Policy }

pub data PlainTask { cluster: Int, is_running: Bool = false }

data Waiter {
  task: Int,
  cluster: Int,
  overtaken: Int = 0,
  // How many times the queue will have moved up when this waiter expects to be first.
  turn: Int,
  // One more than the waiters that it found in its cluster, less the times that their oldest left.
  cluster_count: Int,
  spinning_since: Int? = none,
  has_spun_out: Bool = false,
}

pub type PlainMutex {
  policy: Policy,
  pub readonly owner: Int? = none,
  pub readonly typical_hold: Int? = none,
  entered_at: Int? = none,
  // The heir's wait, if it was the oldest waiter and has yet to be told that the lock is its own.
  heir: Waiter? = none,
  queue: List<Waiter> = [],
  advances: Int = 0,
  sleepers: List<Int> = [],
  // The sleepers that have been named since the last release.
  named: Int = 0,
}

pub fn PlainMutex.new(policy: Policy) -> PlainMutex { PlainMutex { policy } }

pub fn PlainMutex.lock(edit self, tasks: [PlainTask], task: Int, now: Int) -> Action {
  if @owner is none {
    @owner = task
  } else {
    cluster = tasks[task].cluster
    cluster_count = 1 + @filed_under(cluster).size
    @queue.push(Waiter { task, cluster, turn: @advances + @queue.size, cluster_count })
  }

  @poll(tasks, task, now)
}

pub fn PlainMutex.poll(edit self, tasks: [PlainTask], task: Int, now: Int) -> Action {
  if @policy.allows_takeovers
      and @owner != task
      and tasks[task].is_running
      and @heir is some(heir)
      and not tasks[heir.task].is_running
      and heir.overtaken < @policy.max_overtakes {
    @take_over(task, heir)
  }

  if @owner == task {
    @entered_at = @entered_at else now
    @heir = none
    return :enter
  }

  spins = @would_spin(tasks, task, now)
  place = @place_of(task)
  if spins {
    @queue[place].spinning_since = @queue[place].spinning_since else now
    @sleepers.retain(sleeper => sleeper != task)
    return :spin
  }

  if @queue[place].spinning_since.take() is some(since)
      and now - since >= 2 * i128(@policy.sleep_cost) {
    @queue[place].has_spun_out = true
  }

  @sleepers.push_unique(task)
  :sleep
}

fn PlainMutex.take_over(edit self, task: Int, heir: Waiter) {
  for edit waiter in @queue {
    if waiter.cluster == heir.cluster { waiter.cluster_count += 1 }
  }

  @queue.insert(0, Waiter { ..heir, turn: @advances, cluster_count: 1, spinning_since: none })
  place = @place_of(task)
  for edit passed in @queue[..place] { passed.overtaken += 1 }
  @remove(task)
  @owner = task
}

fn PlainMutex.place_of(self, task: Int) -> Int {
  @queue.find_where(waiter => waiter.task == task) else panic("the task is waiting")
}

fn PlainMutex.filed_under(self, cluster: Int) -> List<Waiter> {
  @queue.filter(waiter => waiter.cluster == cluster)
}

fn PlainMutex.is_near(self, tasks: [PlainTask], waiter: Waiter) -> Bool {
  @owner is some(owner) and tasks[owner].cluster == waiter.cluster
}

fn PlainMutex.holds_expected(self, tasks: [PlainTask], waiter: Waiter) -> Int {
  arrival_count = (waiter.turn - @advances + 1).clamp(1, @queue.size)
  cluster_count = waiter.cluster_count.clamp(1, @filed_under(waiter.cluster).size)
  overtakes_left = @policy.max_overtakes - @queue[0].overtaken
  is_near = @is_near(tasks, waiter)
  if is_near and cluster_count <= overtakes_left { return cluster_count }
  larger = max(arrival_count, cluster_count)
  if not is_near and waiter.has_spun_out { larger + overtakes_left } else { larger }
}

fn PlainMutex.would_spin(self, tasks: [PlainTask], task: Int, now: Int) -> Bool {
  waiter = @queue[@place_of(task)]
  @owner is some(owner)
    and tasks[owner].is_running
    and i128(@typical_hold else 0) * @holds_expected(tasks, waiter) < @policy.sleep_cost
    and now - (@entered_at else now) < @policy.sleep_cost
    and now - (waiter.spinning_since else now) < 2 * i128(@policy.sleep_cost)
}

pub fn PlainMutex.unlock(
  edit self,
  tasks: [PlainTask],
  task: Int,
  now: Int,
  favorite: Int? = none,
) -> Int? {
  hold = now - (@entered_at.take() else panic("the owner has entered"))
  sample = Int(min(i128(hold), 2 * i128(@policy.sleep_cost)))
  before = @typical_hold else sample
  step = max((sample - before).abs() / 8, 1)
  @typical_hold = sample.clamp(before - step, before.saturating_add(step))
  @owner = none
  @named = 0
  if @queue.is_empty() { return none }

  near = @queue.find_where(waiter => waiter.cluster == tasks[task].cluster) else 0
  may_pass = @queue[..near].all(waiter => waiter.overtaken < @policy.max_overtakes)
  is_worthwhile = tasks[@queue[near].task].is_running
    or (not @policy.allows_takeovers and not tasks[@queue[0].task].is_running)
  var place = if may_pass and is_worthwhile { near } else { 0 }
  if @queue.find_where(waiter => waiter.task == favorite) is some(named)
      and @queue[..named].all(waiter => waiter.overtaken < @policy.max_overtakes) {
    place = named
  }

  for edit passed in @queue[..place] { passed.overtaken += 1 }

  heir = @queue[place].task
  if place == 0 and heir != favorite { @heir = @queue[0] }
  @remove(heir)
  @advances += 1
  @owner = heir
  heir
}

fn PlainMutex.remove(edit self, task: Int) {
  place = @place_of(task)
  cluster = @queue[place].cluster
  if @filed_under(cluster)[0].task == task {
    for edit waiter in @queue {
      if waiter.cluster == cluster { waiter.cluster_count -= 1 }
    }
  }

  @queue.remove(place)
  @sleepers.retain(sleeper => sleeper != task)
}

pub fn PlainMutex.next_to_wake(edit self, tasks: [PlainTask], now: Int) -> Int? {
  if @named == 2 { return none }
  var supposed = copy tasks
  if @owner is some(owner) and @entered_at is none { supposed[owner].is_running = true }

  asleep = @queue.filter(waiter => @sleepers.has(waiter.task))
  near = asleep.filter(waiter => @is_near(tasks, waiter))
  candidates = (near.first_items(1) + asleep.first_items(1)).map(waiter => waiter.task)
  task = try candidates.first_where(sleeper => @would_spin(supposed, sleeper, now))
  @named += 1
  @sleepers.retain(sleeper => sleeper != task)
  task
}

pub fn PlainMutex.time_out(edit self, task: Int) -> Bool {
  if @owner == task {
    @heir = none
    return false
  }

  if @place_of(task) == 0 { @advances += 1 }
  @remove(task)
  true
}

// Whether it would be out of turn for this task to ask for another lock.
pub fn PlainMutex.is_inherited_by(self, task: Int) -> Bool {
  @policy.allows_takeovers and @owner == task and @entered_at is none
}

pub fn PlainMutex.waiters(self) -> List<Int> { @queue.map(waiter => waiter.task) }

pub fn PlainMutex.most_overtaken(self) -> Int {
  @queue.map(waiter => waiter.overtaken).max() else 0
}
