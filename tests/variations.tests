// Turns on takeovers or favorites in any workload, at random.
import random
import ../workload { Workload }

// The first lock allows them, and each other one may.
pub fn with_takeovers(workload: Workload, edit rng: random.Rng) -> Workload {
  var changed = copy workload
  for id, edit lock in changed.locks { lock.allows_takeovers = id == 0 or rng.chance(0.7) }
  changed
}

// The first lock has one, and each other one may.
pub fn with_favorites(workload: Workload, edit rng: random.Rng) -> Workload {
  var changed = copy workload
  for id, edit lock in changed.locks {
    if id == 0 or rng.chance(0.7) { lock.favorite = u32(rng.below(workload.scripts.size)) }
  }

  changed
}
