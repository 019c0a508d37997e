// The choice between spinning and sleeping.

// A time, or a length of time.
pub type Cycles = Int where it >= 0

// A number of holds that a waiter has to wait for, counting the present one.
internal type Holds = Int where it >= 1

// Each hold makes up this fraction of the average, so about the last eight count as recent.
const smoothing = 8

// Returns the average of recent holds, once `hold` is among them. `typical` is the average so far.
internal fn average_with(typical: Cycles?, hold: Cycles, sleep_cost: Cycles) -> Cycles {
  claim never panics

  // The rule in NOTES.md.
  spec counted = min(hold, 2 * sleep_cost)
  claim if typical is none { result == counted }
  claim if typical is some(before) {
    result == before + (counted - before).sign() * max((counted - before).abs() / 8, 1)
  }

  // A hold only ever moves the average toward itself.
  claim if typical is some(before) and hold >= before { result <= hold }
  claim if typical is some(before) and hold <= before { result <= before }

  // And it never sticks: the first hold sets it, any longer one raises it and any briefer one
  // lowers it. So enough holds on one side of a sleep's cost always bring it to that side.
  claim if typical is none and hold <= sleep_cost { result == hold }
  claim if typical is some(before) and before < min(hold, 2 * sleep_cost) { result > before }
  claim if typical is some(before) and hold < before { result < before }

  // One very long hold, as when an owner is preempted, can't put brief holds out of mind, unless a
  // sleep is so short that one cycle makes the difference.
  claim if typical is some(before) and before <= sleep_cost / 2 and sleep_cost > 2 {
    result < sleep_cost
  }

  // Spinning through a hold of any length costs a waiter at most two sleeps: one that it spins
  // away, and one that it then takes. So that's the most that a hold counts for.
  sample = if hold / 2 < sleep_cost { hold } else { 2 * sleep_cost }
  before = typical else return sample
  gap = sample - before
  before + if -smoothing < gap < smoothing { gap.sign() } else { gap / smoothing }
}

// What a waiter knows when it decides.
internal data Outlook {
  owner_is_running: Bool,
  typical_hold: Cycles,
  expected_holds: Holds,
  // How long the owner has been in its critical section.
  held_for: Cycles,
  spun_for: Cycles,
}

internal fn should_spin(outlook: Outlook, sleep_cost: Cycles) -> Bool {
  claim never panics
  claim if result { outlook.owner_is_running }
  claim if result { outlook.typical_hold * outlook.expected_holds < sleep_cost }

  // However wrong the forecast is, nobody spins on through a hold that has lasted as long as a
  // sleep, or once its own spinning has cost two.
  claim if result {
    outlook.held_for < sleep_cost and outlook.spun_for < 2 * sleep_cost
  }

  // Nobody sleeps without a reason.
  claim result
    or not outlook.owner_is_running
    or outlook.typical_hold * outlook.expected_holds >= sleep_cost
    or outlook.held_for >= sleep_cost
    or outlook.spun_for >= 2 * sleep_cost

  outlook.owner_is_running
    and is_worth_spinning(outlook.typical_hold, outlook.expected_holds, sleep_cost)
    and outlook.held_for < sleep_cost
    and has_patience(outlook.spun_for, sleep_cost)
}

// A forecast just under one sleep often runs a little over, as when an heir is being switched in.
// A waiter that gave up then would be off its core just as its turn came, and stall all the rest.
internal inline fn has_patience(spun_for: Cycles, sleep_cost: Cycles) -> Bool {
  spun_for / 2 < sleep_cost
}

internal inline fn is_worth_spinning(
  typical_hold: Cycles,
  holds: Holds,
  sleep_cost: Cycles,
) -> Bool {
  u64(typical_hold).saturating_mul(u64(holds)) < u64(sleep_cost)
}

// How much longer a waiter can spin before it reaches one of `should_spin`'s two cutoffs.
internal fn time_to_cutoff(held_for: Cycles, spun_for: Cycles, sleep_cost: Cycles) -> Int {
  claim never panics
  claim held_for + result <= sleep_cost and spun_for + result <= 2 * sleep_cost
  claim held_for + result == sleep_cost or spun_for + result == 2 * sleep_cost

  sleep_cost - max(held_for, spun_for - sleep_cost)
}
