// Makes the same random calls on real mutexes and plain ones, and compares every answer.
import random
import ../spinsleep { Mutex, Policy, Task, TaskId }
import ./plain_mutex { PlainMutex, PlainTask }

const clusters = 3

// Two mutexes share the table, and one has the largest id that there is.
const ids: List<u32> = [0, u32.max_value()]

fn as_int(id: TaskId?) -> Int? { id.map(task => Int(task)) }

test "mutexes answer every call as plain ones do" (
  seed: u64,
  allow_takeovers: [Bool; 2],
  names_favorites: Bool,
) {
  var rng = random.new(seed), now = rng.choice([0, 1 << 62]) else 0
  policy = Policy {
    sleep_cost: rng.choice([0, 1, 60, 200, 200, 1000, 1 << 62, Int.max_value()]) else 0,
    max_overtakes: rng.choice([u32(0), 1, 3, u32.max_value()]) else 0,
  }

  var tasks = List.filled_by(rng.between(1, 12), _ => Task<Int>.new(0, 0))
  var plain_tasks = tasks.map(_ => PlainTask { cluster: 0 })
  policies = allow_takeovers.map(allows_takeovers => Policy { ..policy, allows_takeovers })
  var mutexes = List.filled_by(ids.size, at => Mutex.new(ids[at], clusters, policies[at]))
  var plain_mutexes = policies.map(PlainMutex.new)

  // A takeover needs an heir that's off its core.
  running_share = if allow_takeovers.has(true) and rng.chance(0.5) { 0.5 } else { 0.85 }
  for _ in 0..400 {
    now += rng.below(rng.between(1, 12))
    task = rng.below(tasks.size)
    id = TaskId(task)

    // A kernel may move or preempt a task at any time, even while it waits.
    plain_tasks[task] = PlainTask {
      cluster: rng.below(clusters),
      is_running: rng.chance(running_share),
    }

    tasks[id].cluster = u32(plain_tasks[task].cluster)
    tasks[id].is_running = plain_tasks[task].is_running

    waits_at = plain_mutexes.find_where(plain => plain.waiters().has(task))
    expect tasks[id].waiting_for() == waits_at.map(at => ids[at])
    inherits_at = plain_mutexes.find_where(plain => plain.is_inherited_by(task))
    expect tasks[id].inheriting() == inherits_at.map(at => ids[at])
    which = waits_at else inherits_at else rng.below(ids.size)
    edit mutex = mutexes[which]
    edit plain = plain_mutexes[which]
    if waits_at is none and plain.owner != task {
      expect mutex.lock(edit tasks, id, now) == plain.lock(plain_tasks, task, now)
    } else if rng.chance(0.1) {
      expect mutex.time_out(edit tasks, id) == plain.time_out(task)
    } else {
      expect mutex.poll(edit tasks, id, now) == plain.poll(plain_tasks, task, now)
      if plain.owner == task and rng.chance(0.8) {
        now += rng.below(20)

        // It may be any task, or the first that doesn't exist.
        favorite: TaskId? = if names_favorites { TaskId(rng.between(0, tasks.size)) } else { none }
        expect as_int(mutex.unlock(edit tasks, id, now, favorite))
          == plain.unlock(plain_tasks, task, now, as_int(favorite))
      }
    }

    for _ in 0..rng.below(3) {
      expect as_int(mutex.next_to_wake(edit tasks, now)) == plain.next_to_wake(plain_tasks, now)
    }

    expect as_int(mutex.owner) == plain.owner and mutex.typical_hold == plain.typical_hold
    expect mutex.waiters(tasks).map(waiter => Int(waiter)) == plain.waiters()
    expect mutex.waiter_count() == plain.waiters().size
    expect mutex.most_overtaken() == plain.most_overtaken()
  }
}
