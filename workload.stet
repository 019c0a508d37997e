// Describes a simulated multiprocessor, and what its tasks do. simulator.stet runs it.

pub module

import ./spinsleep { Cycles, TaskId }

// Cores are numbered from 0, a cluster at a time.
pub data Machine {
  clusters: u16 where it >= 1 = 2,
  cores_per_cluster: u16 where it >= 1 = 4,
  // How long a task may keep its core while another is ready to run there.
  time_slice: Cycles where it >= 1 = 100_000,
  // The cost of switching a task in, and also of switching it out. A sleep takes one of each.
  switch_cost: Cycles = 1500,
  // The time between a spinner's looks at the lock.
  spin_step: Cycles where it >= 1 = 20,
  // The cost of moving a cache line to another core in the same cluster, and to another cluster.
  near_move: Cycles = 30,
  far_move: Cycles = 150,
}

pub fn Machine.cores(self) -> Size { Int(@clusters) * @cores_per_cluster }

pub fn Machine.cluster_of(self, core: u32) -> u32 { core / @cores_per_cluster }

// The cost of moving one cache line between these cores.
pub fn Machine.move_cost(self, source: u32, target: u32) -> Cycles {
  if source == target { return 0 }
  if @cluster_of(source) == @cluster_of(target) { @near_move } else { @far_move }
}

pub data Lock {
  name: Text,
  // The cache lines that the lock protects. They move to the core of each new owner.
  lines: Size = 1,
  max_overtakes: u32 = 16,
  // What the mutex takes a sleep to cost, if not the machine's two switches. To see what the choice
  // gains, compare it with 0, which never spins.
  sleep_cost: Cycles? = none,
  // Whether a running task may take the lock from an heir that's off its core.
  allows_takeovers: Bool = false,
  // The task that every release names as its favorite.
  favorite: TaskId? = none,
}

pub type Step =
  | work(Cycles)
  // Leaves the core for this long, as if to wait for a device. The task keeps its locks.
  | pause(Cycles)
  // Takes the lock with this name, runs the steps, and releases it.
  | hold(Text, List<Step>)
  // The same, but the steps are skipped if the task is still a waiter once this time has passed.
  // A timeout that ends later than the run can count is the same as none.
  | hold_within(Text, Cycles, List<Step>)
  | repeat(Size, List<Step>)

// One task, which stays on its core. Tasks that share a core take turns.
pub data Script { core: Size, steps: List<Step> }

// A task's id is the position of its script.
pub data Workload { machine: Machine = Machine {}, locks: List<Lock>, scripts: List<Script> }

pub type Problem =
  | duplicate_lock(Text)
  | unknown_lock(Text)
  // A script takes this lock while it already holds it.
  | already_held(Text)
  | unknown_core(Size)
  // A lock's favorite is this task, which the workload doesn't have.
  | unknown_task(TaskId)
  // These tasks are waiting for locks that will never be released.
  | deadlock(List<TaskId>)
  // The run's cycles, summed over all cores, don't fit in an Int.
  | too_long

Problem is Shown {
  fn text(self) -> Text {
    match self {
      :duplicate_lock(name) => "two locks are named {name}"
      :unknown_lock(name) => "no lock is named {name}"
      :already_held(name) => "a script takes {name} while it holds it"
      :unknown_core(core) => "the machine has no core {core}"
      :unknown_task(task) => "the workload has no task {task}"
      :deadlock(tasks) => "tasks {tasks} are deadlocked"
      :too_long => "the run takes too many cycles to count"
    }
  }
}
