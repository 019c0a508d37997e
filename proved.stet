// The spec's rules, for a kernel that makes any calls in any order, on any number of mutexes that
// share one table of tasks. Nothing runs this file. It's here to be proved.

import ./spinsleep { Cycles, Mutex, Policy, Task, TaskId, starts_sound, stays_sound }

pub type Kernel { mutexes: List<Mutex> = [], tasks: List<Task<Int>> = [] }
  claim every id, mutex in @mutexes { mutex.id == id and mutex.is_sound(@tasks) }
  claim every task in @tasks {
    if task.waiting_for() is some(lock) { lock < @mutexes.size }
  }

pub fn Kernel.new() -> Kernel { Kernel {} }

pub fn Kernel.add_mutex(edit self, clusters: Size, policy: Policy) {
  id = u32(@mutexes.size)
  @mutexes.push(Mutex.new(id, clusters, policy))
  proof starts_sound(id, clusters, policy, @tasks)
}

// A mutex's calls name it by its position.
pub type Call =
  | add_task(u32)
  | schedule(TaskId, Scheduling)
  | lock(Size, TaskId, Cycles)
  | poll(Size, TaskId, Cycles)
  | unlock(Size, TaskId, Cycles)
  | next_to_wake(Size, Cycles)
  | time_out(Size, TaskId)

pub data Scheduling { state: Int, cluster: u32, is_running: Bool }

pub fn Kernel.make(edit self, call: Call) {
  match call {
    :add_task(cluster) => @tasks.push(Task.new(0, cluster))
    :schedule(id, scheduling) => {
      @tasks[id].state = scheduling.state
      @tasks[id].cluster = scheduling.cluster
      @tasks[id].is_running = scheduling.is_running
    }
    :lock(lock, id, now) => { _ = @mutexes[lock].lock(edit @tasks, id, now) }
    :poll(lock, id, now) => { _ = @mutexes[lock].poll(edit @tasks, id, now) }
    :unlock(lock, id, now) => { _ = @mutexes[lock].unlock(edit @tasks, id, now) }
    :next_to_wake(lock, now) => { _ = @mutexes[lock].next_to_wake(edit @tasks, now) }
    :time_out(lock, id) => { _ = @mutexes[lock].time_out(edit @tasks, id) }
  }

  prove every lock, mutex in @mutexes { mutex.is_sound(@tasks) } by {
    if call.mutex() != lock { stays_sound(mutex, old @tasks, @tasks) }
  }
}

spec fn Call.mutex(self) -> Int? {
  match self {
    :add_task(_) | :schedule(_, _) => none
    :lock(lock, _, _) | :poll(lock, _, _) | :unlock(lock, _, _) => lock
    :next_to_wake(lock, _) | :time_out(lock, _) => lock
  }
}
