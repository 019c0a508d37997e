// The load that most tests and measurements use. Every task works and then holds the one lock, over
// and over.
import ../spinsleep { Cycles }
import ../workload { Lock, Machine, Script, Step, Workload }

pub data Busy {
  rounds: Size,
  work: Cycles,
  hold: Cycles,
  machine: Machine = Machine {},
  lock: Lock = Lock { name: "a" },
  tasks_per_core: Size = 1,
}

// The tasks are dealt out over the cores, so task 0 is on core 0, task 1 on core 1 and so on.
pub fn Busy.workload(self) -> Workload {
  cores = @machine.cores()
  scripts = List.filled_by(@tasks_per_core * cores, id => Script {
    core: id % cores,
    steps: [@repeat(@rounds)],
  })

  Workload { machine: @machine, locks: [@lock], scripts }
}

// This many rounds of one task's script.
pub fn Busy.repeat(self, rounds: Size) -> Step {
  :repeat(rounds, [:work(@work), :hold(@lock.name, [:work(@hold)])])
}
