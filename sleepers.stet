// Counts the waiters for one mutex that are asleep, and finds the first of them.

import ./chain { Chain, keeps_order }
import ./task { Lane, Task, TaskId, is_filed_under }

// The count saves searching a queue that has no sleepers.
internal type Sleepers {
  internal readonly count: Size = 0,
  // The tasks that it's meant to count.
  internal readonly ids: ProofOnly<SpecSet<TaskId>> = proof_only(SpecSet<TaskId>()),
}

internal spec fn Sleepers.is_sound(self) -> Bool { @count == @ids.size() }

internal fn Sleepers.new() -> Sleepers { Sleepers {} }

internal inline fn Sleepers.add(edit self, id: TaskId) {
  claim @ids == (old @ids).with_key(id)
  claim if (old self).is_sound() and not (old @ids).has(id) { @is_sound() }

  @count += 1
  @ids = proof_only(@ids.with_key(id))
}

internal inline fn Sleepers.remove(edit self, id: TaskId) {
  claim @ids == (old @ids).without(id)
  claim if (old self).is_sound() and (old @ids).has(id) { @is_sound() }

  @count -= 1
  @ids = proof_only(@ids.without(id))
}

// Finds a chain's first sleeper, in a step for each task in front of it.
internal inline fn first_in<State: Owned>(
  chain: Chain,
  tasks: [Task<State>],
  lane: Lane,
) -> TaskId? {
  claim if chain.is_linked(tasks, lane) { result == first_sleeper_of(chain.order, tasks) }

  first = try chain.first()
  var id = first
  spec var place = 0
  while tasks[id].entry.activity is not :asleep {
    invariant if chain.is_linked(tasks, lane) {
      0 <= place < chain.order.size
        and id == chain.order[place]
        and every passed in 0..place { not is_asleep(chain.order[passed], tasks) }
    }

    id = tasks[id].links(lane).next
    spec place += 1
    prove if chain.is_linked(tasks, lane) {
      id == chain.order[if place < chain.order.size { place } else { 0 }]
    }

    if id == first { return none }
  }

  id
}

spec fn is_asleep<State: Owned>(id: TaskId, tasks: [Task<State>]) -> Bool {
  id < tasks.size and tasks[id].entry.activity is :asleep
}

// The first of these tasks that's asleep.
internal spec fn first_sleeper_of<State: Owned>(ids: [TaskId], tasks: [Task<State>]) -> TaskId? {
  place = try ids.find_where(id => is_asleep(id, tasks))
  ids[place]
}

// The same, among those that are filed under this cluster.
internal spec fn first_sleeper_under<State: Owned>(
  cluster: u32,
  ids: [TaskId],
  tasks: [Task<State>],
) -> TaskId? {
  place = try ids.find_where(id => is_asleep(id, tasks) and is_filed_under(cluster, id, tasks))
  ids[place]
}

// The first sleeper in a cluster's chain is the first in the whole list that's filed there.
internal proof fn first_sleeper_is_oldest<State: Owned>(
  some_ids: [TaskId],
  all_ids: [TaskId],
  tasks: [Task<State>],
  cluster: u32,
) {
  require keeps_order(some_ids, all_ids), every id in all_ids { id < tasks.size }
  require every id in some_ids { all_ids.has(id) and tasks[id].entry.cluster == cluster }
  require every id in all_ids { some_ids.has(id) or tasks[id].entry.cluster != cluster }

  claim first_sleeper_of(some_ids, tasks) == first_sleeper_under(cluster, all_ids, tasks)
}
