// The waiters for one mutex, and the choice of who gets it next. Every change takes constant time.
//
// A waiter is overtaken when the lock goes to a task that joined the queue after it. Whoever
// overtakes a waiter also overtakes everyone in front of it, so the first waiter has always been
// overtaken the most, and only its count has to be held to the limit.
//
// To know that count when the first waiter changes, each overtake is noted on the last waiter that
// it passed. A waiter's count is then the sum of `passes` from its own entry to the queue's end.

import ./task { Chain, Task, TaskId }

internal type WaitQueue {
  internal readonly max_overtakes: u32,
  // How many times the first waiter has been overtaken.
  internal readonly overtakes: u32 = 0,
  internal readonly size: Size = 0,
  // How many times the queue has moved up, by a handoff or because its first waiter timed out.
  // Other timeouts don't count, since they bring the waiters in front no nearer to the lock.
  advances: Size = 0,
  by_arrival: Chain = Chain.new(),
  by_cluster: List<Chain>,
}
  claim @overtakes <= @max_overtakes

internal fn WaitQueue.new(clusters: Size, max_overtakes: u32) -> WaitQueue {
  WaitQueue { max_overtakes, by_cluster: List.filled(clusters, Chain.new()) }
}

internal fn WaitQueue.clusters(self) -> Size { @by_cluster.size }

internal fn WaitQueue.push<State: Owned>(edit self, edit tasks: [Task<State>], id: TaskId) {
  cluster = tasks[id].cluster
  tasks[id].entry.cluster = cluster
  tasks[id].entry.passes = 0
  tasks[id].entry.turn = @advances + @size
  @by_cluster[cluster].push(edit tasks, :cluster, id)
  @by_arrival.push(edit tasks, :arrival, id)
  @size += 1
}

// Takes a waiter out, and leaves the others with the places and the counts that they had.
internal fn WaitQueue.remove<State: Owned>(edit self, edit tasks: [Task<State>], id: TaskId) {
  passes = tasks[id].entry.passes
  is_first = @by_arrival.starts_with(id)
  forgotten = if is_first { passes } else { 0 }
  in_front = tasks[id].links(:arrival).previous
  tasks[in_front].entry.passes += passes - forgotten
  @overtakes -= forgotten
  @advances += Int(is_first)

  @by_cluster[tasks[id].entry.cluster].remove(edit tasks, :cluster, id)
  @by_arrival.remove(edit tasks, :arrival, id)
  @size -= 1
}

// Takes out the waiter that gets the lock when it's released in this cluster.
internal fn WaitQueue.pop<State: Owned>(
  edit self,
  edit tasks: [Task<State>],
  cluster: u32,
) -> TaskId? {
  if @size == 0 { return none }
  first = @by_arrival.first() else panic("the queue's size is the length of its chain")
  near = @by_cluster[cluster].first_or(first)

  // An heir that's off its core sends every spinner to sleep, which costs far more than a move.
  would_stall = (not tasks[near].is_running) & tasks[first].is_running
  is_overtake = (near != first) & (@overtakes < @max_overtakes) & (not would_stall)
  heir = if is_overtake { near } else { first }

  // This moves to the waiter in front as the heir is removed.
  tasks[heir].entry.passes += u32(Int(is_overtake))
  @overtakes += u32(Int(is_overtake))
  @advances += Int(is_overtake)
  @remove(edit tasks, heir)
  heir
}

// Estimates how many waiters will get the lock before this one. It's exact if all leave in order.
// Otherwise it can drift either way, so it's kept to the places that the queue has.
internal inline fn WaitQueue.ahead_of<State: Owned>(self, waiter: Task<State>) -> Size {
  require @size > 0

  min(@most_ahead_of(waiter.entry.turn), @size - 1)
}

// The most that `ahead_of` can ever be from now on, for a waiter with this turn.
internal inline fn WaitQueue.most_ahead_of(self, turn: Size) -> Size { max(turn - @advances, 0) }

// The waiters, in the order that they joined.
internal fn WaitQueue.list<State: Owned>(self, tasks: [Task<State>]) -> List<TaskId> {
  @by_arrival.list(tasks, :arrival)
}
