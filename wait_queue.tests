import random

// Task n is in cluster clusters[n]. They all join the queue, in that order.
fn queue_of(
  clusters: [u32],
  max_overtakes: u32,
  allows_takeovers: Bool = false,
) -> (WaitQueue, List<Task<Int>>) {
  var tasks = clusters.map(cluster => Task<Int>.new(0, cluster))
  var queue = WaitQueue.new(3, max_overtakes, allows_takeovers)
  for id in 0..tasks.size { queue.push(edit tasks, TaskId(id)) }
  (queue, tasks)
}

// The order in which the lock goes round, if its first owner is in cluster 0.
fn handoff_order(clusters: [u32], max_overtakes: u32) -> List<TaskId> {
  var (queue, tasks) = queue_of(clusters, max_overtakes)
  var order = List<TaskId>(), cluster: u32 = 0
  while queue.pop(edit tasks, cluster) is some(heir) {
    order.push(heir)
    cluster = clusters[heir]
  }

  order
}

test handoff_order {
  [], 2                 => []
  [1, 0, 1, 0, 0], 0    => [0, 1, 2, 3, 4]
  [1, 0, 1, 0, 0], 1    => [1, 0, 2, 3, 4]
  [1, 0, 1, 0, 0], 2    => [1, 3, 0, 2, 4]
  [1, 0, 1, 0, 0], 9    => [1, 3, 4, 0, 2]
  [1, 2, 0, 0, 1, 1], 3 => [2, 3, 0, 4, 1, 5]
}

test "a waiter's count survives when those in front of it and behind it leave" {
  var (queue, tasks) = queue_of([1, 1, 1, 0, 0, 0], 2)
  expect queue.pop(edit tasks, 0) == 3
  queue.remove(edit tasks, 0)
  queue.remove(edit tasks, 2)
  expect queue.list(tasks) == [1, 4, 5]
  expect queue.pop(edit tasks, 0) == 4
  expect queue.pop(edit tasks, 0) == 1
}

test "a waiter that's put back is first again, and has the overtakes that it had" {
  var (queue, tasks) = queue_of([1, 0, 1, 1, 1], 3)
  expect queue.pop(edit tasks, 0) == 1 and queue.pop(edit tasks, 1) == 0 and queue.overtakes == 0
  queue.put_back(edit tasks, 0, overtakes: 1)
  expect queue.list(tasks) == [0, 2, 3, 4] and queue.overtakes == 1
  expect [0, 2, 3, 4].map(id => queue.holds_for(tasks[id].ticket(), 1)) == [1, 2, 3, 4]

  queue.let_pass(edit tasks, 3)
  expect queue.list(tasks) == [0, 2, 4] and queue.overtakes == 2
  expect queue.pop(edit tasks, 1) == 0 and queue.overtakes == 1
  expect queue.pop(edit tasks, 1) == 2 and queue.overtakes == 0
}

test "a near waiter goes first, unless it's off its core and the first waiter is running" {
  (first_runs, near_runs, heir) =
    each((true, true, 1), (false, true, 1), (false, false, 1), (true, false, 0))
  var (queue, tasks) = queue_of([1, 0], 2)
  tasks[0].is_running = first_runs
  tasks[1].is_running = near_runs
  expect queue.pop(edit tasks, 0) == TaskId(heir)
}

test "if takeovers are allowed, a near waiter only goes first if it's running" {
  var (queue, tasks) = queue_of([1, 0], 2, allows_takeovers: true)
  tasks[0].is_running = each(false, true)
  tasks[1].is_running = each(false, true)
  expect queue.pop(edit tasks, 0) == if tasks[1].is_running { 1 } else { 0 }
}

// The plain version: a list that's searched from the front, with a count for each waiter.
data PlainWaiter { id: TaskId, cluster: u32, overtaken: Int = 0 }

fn plain_pop(
  edit waiters: List<PlainWaiter>,
  running: [Bool],
  cluster: u32,
  limit: Int,
  allows_takeovers: Bool,
) -> TaskId? {
  if waiters.is_empty() { return none }
  near = waiters.find_where(waiter => waiter.cluster == cluster) else 0
  may_pass = waiters[..near].all(waiter => waiter.overtaken < limit)
  is_worthwhile = running[waiters[near].id] or (not allows_takeovers and not running[waiters[0].id])
  at = if may_pass and is_worthwhile { near } else { 0 }
  for edit passed in waiters[..at] { passed.overtaken += 1 }
  waiters.remove(at).id
}

type SmallLimit = u32 where it <= 5

test "the queue agrees with a plain list" (seed: u64, limit: SmallLimit, allows_takeovers: Bool) {
  var rng = random.new(seed), model = List<PlainWaiter>()
  var tasks = List.filled_by(10, _ => Task<Int>.new(0, 0))
  var queue = WaitQueue.new(3, limit, allows_takeovers)
  for _ in 0..300 {
    id = TaskId(rng.below(tasks.size))
    cluster = u32(rng.below(3))

    // A kernel may move a task to another cluster at any time, even while it waits.
    tasks[id].cluster = cluster
    tasks[id].is_running = rng.chance(0.6)
    place = model.find_where(waiter => waiter.id == id)
    if place is none {
      queue.push(edit tasks, id)
      model.push(PlainWaiter { id, cluster })
    } else if rng.chance(0.3) and place is some(at) {
      queue.remove(edit tasks, id)
      model.remove(at)
    } else {
      running = tasks.map(task => task.is_running)
      expect queue.pop(edit tasks, cluster)
        == plain_pop(edit model, running, cluster, limit, allows_takeovers)
    }

    expect queue.list(tasks) == model.map(waiter => waiter.id) and queue.size == model.size
    expect queue.overtakes == (model.map(waiter => waiter.overtaken).max() else 0)
    expect model.all(waiter => waiter.overtaken <= limit)
  }
}
