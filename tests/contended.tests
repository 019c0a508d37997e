// Random workloads in which one lock is always wanted, and its limit on overtakes is high enough to
// keep it in one cluster for longer than two sleeps.
import random
import ../workload { Lock, Machine, Script, Step, Workload }
import ./variations { with_takeovers }

// Most cores have one task, so far waiters often spin until they spin out.
pub fn spin_out_workload(edit rng: random.Rng) -> Workload {
  machine = Machine {
    clusters: u16(rng.between(2, 3)),
    cores_per_cluster: u16(rng.between(2, 3)),
    time_slice: 1 << rng.between(7, 12),
    switch_cost: rng.between(10, 30),
    spin_step: rng.between(2, 6),
    near_move: rng.below(2),
    far_move: rng.below(6),
  }

  lock = Lock { name: "a", max_overtakes: u32(rng.between(8, 30)) }
  scripts = List.filled_by(machine.cores() + rng.below(2), id => {
    inside: List<Step> = [:work(rng.between(4, 14))]
    request = if rng.chance(0.5) {
      Step.hold("a", inside)
    } else {
      :hold_within("a", rng.between(80, 300), inside)
    }

    steps: List<Step> = [:repeat(rng.between(8, 20), [:work(rng.below(4)), request])]
    Script { core: id % machine.cores(), steps }
  })

  Workload { machine, locks: [lock], scripts }
}

// Some cores have a second task, so an heir often has to wait for its core, and is taken over from.
pub fn crowded_workload(edit rng: random.Rng) -> Workload {
  var workload = spin_out_workload(edit rng)
  workload.machine.time_slice = 1 << rng.between(5, 10)
  for _ in 0..rng.between(1, 3) {
    script = copy workload.scripts[rng.below(workload.scripts.size)]
    workload.scripts.push(script)
  }

  with_takeovers(workload, edit rng)
}
