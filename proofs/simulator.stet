// What the simulator's own lists have to mean, for its shortcuts to be safe.

part of simulator

// How many of its owner's other locks a lock is nested in.
spec data Depth { value: Int }

spec fn depth_inside(locks: [SimulatedLock], outer: LockId?) -> Depth {
  Depth {
    value: if outer is some(lock) and lock < locks.size { locks[lock].depth.value + 1 } else { 0 },
  }
}

// Whether a walk from a task's `innermost`, through each `outer`, visits just the locks that it
// owns.
spec fn lists_owned_locks(tasks: [Task<Thread>], locks: [SimulatedLock]) -> Bool {
  (every id, task in tasks { stays_with(id, task.state.innermost, locks) })
    and every id, lock in locks {
      if lock.mutex.owner is some(owner) {
        owner < tasks.size
          and leads_to(id, tasks[owner].state.innermost, locks)
          and stays_with(owner, lock.outer, locks)
          and (if lock.outer is some(outer) { locks[outer].depth.value < lock.depth.value })
          and every other_id, other in locks {
            if other.mutex.owner == owner and other.depth.value < lock.depth.value {
              leads_to(other_id, lock.outer, locks)
            }
          }
      }
    }
}

// Whether a walk that has got to `next` has either ended, or is at one of this task's locks.
spec fn stays_with(task: Int, next: LockId?, locks: [SimulatedLock]) -> Bool {
  lock = next else return true
  lock < locks.size and locks[lock].mutex.owner is some(owner) and owner == task
}

// Whether a walk that has got to `next` has yet to pass this lock.
spec fn leads_to(goal: Int, next: LockId?, locks: [SimulatedLock]) -> Bool {
  lock = next else return false
  lock < locks.size
    and 0 <= goal < locks.size
    and (lock == goal or locks[goal].depth.value < locks[lock].depth.value)
}

// Whether the lock has moved from the top of the heir's list to the top of the taker's.
spec fn is_relisted(
  lock: LockId,
  heir: TaskId,
  taker: TaskId,
  tasks_before: [Task<Thread>],
  locks_before: [SimulatedLock],
  tasks: [Task<Thread>],
  locks: [SimulatedLock],
) -> Bool {
  tasks.size == tasks_before.size
    and locks.size == locks_before.size
    and lock < locks.size
    and heir < tasks.size
    and taker < tasks.size
    and heir != taker
    and locks_before[lock].mutex.owner == heir
    and tasks_before[heir].state.innermost == lock
    and tasks[heir].state.innermost == locks_before[lock].outer
    and locks[lock].mutex.owner == taker
    and locks[lock].outer == tasks_before[taker].state.innermost
    and locks[lock].depth.value == depth_inside(locks_before, locks[lock].outer).value
    and tasks[taker].state.innermost == lock
    and (every id, task in tasks {
      id == heir or id == taker or task.state.innermost == tasks_before[id].state.innermost
    })
    and every id, other in locks {
      was = locks_before[id]
      id == lock
        or (other.mutex.owner == was.mutex.owner
          and other.outer == was.outer
          and other.depth.value == was.depth.value)
    }
}

proof fn takeover_keeps_lists(
  lock: LockId,
  heir: TaskId,
  taker: TaskId,
  tasks_before: [Task<Thread>],
  locks_before: [SimulatedLock],
  tasks: [Task<Thread>],
  locks: [SimulatedLock],
) {
  require lists_owned_locks(tasks_before, locks_before)
  require is_relisted(lock, heir, taker, tasks_before, locks_before, tasks, locks)

  claim lists_owned_locks(tasks, locks)
}
