// The workload that the benchmark simulates. It has 64 locks, four of which get half of the
// requests. Most holds are brief, and a few are long, nested or have a timeout.
import random
import ../workload { Lock, Machine, Script, Step, Workload }

const lock_count = 64
const hot_locks = 4

// The tasks are dealt out over the cores, and make about this many requests between them.
pub fn mixed(machine: Machine, task_count: Size, requests: Size, seed: Int) -> Workload {
  var rng = random.new(seed), scripts = List<Script>()
  locks = List.filled_by(lock_count, id => Lock { name: "lock {id}", lines: 1 + id % 4 })
  for id in 0..task_count {
    length = rng.between(20, 100)
    times = max((requests / task_count + length / 2) / length, 1)
    steps: List<Step> = [:repeat(times, script_body(edit rng, locks, length))]
    scripts.push(Script { core: id % machine.cores(), steps })
  }

  Workload { machine, locks, scripts }
}

fn script_body(edit rng: random.Rng, locks: [Lock], length: Size) -> List<Step> {
  var steps = List<Step>(), requests = 0
  while requests < length {
    steps.push(:work(rng.between(1000, 10_000)))
    first = any_lock(edit rng)
    second = if rng.chance(0.1) { any_lock(edit rng) } else { first }
    var inside: List<Step> = [any_hold(edit rng)]
    if second != first {
      // Locks nest in the order of their numbers, so there's no deadlock.
      inside.push(request(edit rng, locks[max(first, second)], [any_hold(edit rng)]))
      requests += 1
    }

    steps.push(request(edit rng, locks[min(first, second)], inside))
    requests += 1
    if rng.chance(0.01) { steps.push(:pause(rng.between(10_000, 200_000))) }
  }

  steps
}

fn any_lock(edit rng: random.Rng) -> Int {
  if rng.chance(0.5) { rng.below(hot_locks) } else { rng.between(hot_locks, lock_count - 1) }
}

fn any_hold(edit rng: random.Rng) -> Step {
  :work(if rng.chance(0.01) { 20_000 } else { rng.between(50, 500) })
}

fn request(edit rng: random.Rng, lock: Lock, take inside: List<Step>) -> Step {
  if rng.chance(0.1) {
    return :hold_within(lock.name, rng.between(1000, 100_000), inside)
  }

  :hold(lock.name, inside)
}
