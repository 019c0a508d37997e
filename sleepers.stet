// The waiters for one mutex that are asleep, in the order that they were told to sleep. Each
// cluster's are also linked by themselves, so that the first of them can be found in constant time.

import ./task {
  Chain, Task, TaskId, all_but, first_filed_under, first_is_oldest, is_distinct,
  joining_keeps_order, keeps_order, leaving_keeps_order, only_entries_of,
}

internal type Sleepers { by_age: Chain = Chain.new(), by_cluster: List<Chain> }

internal spec fn Sleepers.order(self) -> [TaskId] { @by_age.order }

// Whether the links in this table agree with the order, and each cluster's chain has just its own
// sleepers, in that same order.
internal spec fn Sleepers.is_sound<State: Owned>(self, tasks: [Task<State>]) -> Bool {
  opaque

  claim if result {
    is_distinct(@order()) and every id in @order() { id < tasks.size }
  }

  @by_age.is_linked(tasks, :sleepers)
    and (every chain in @by_cluster { chain.is_linked(tasks, :cluster_sleepers) })
    and (every id in @order() {
      id < tasks.size
        and tasks[id].entry.cluster < @by_cluster.size
        and @by_cluster[tasks[id].entry.cluster].order.has(id)
    })
    and (every cluster, chain in @by_cluster {
      every id in chain.order { @order().has(id) and tasks[id].entry.cluster == cluster }
    })
    and every chain in @by_cluster { keeps_order(chain.order, @order()) }
}

internal fn Sleepers.new(clusters: Size) -> Sleepers {
  Sleepers { by_cluster: List.filled(clusters, Chain.new()) }
}

internal inline fn Sleepers.first(self) -> TaskId? { @by_age.first() }

// The kernel may have moved an owner to a cluster that the mutex doesn't have, and nobody is filed
// under that.
internal inline fn Sleepers.first_in(self, cluster: u32, otherwise: TaskId) -> TaskId {
  if @by_cluster.get(cluster) is some(chain) { chain.first_or(otherwise) } else { otherwise }
}

internal inline fn Sleepers.push<State: Owned>(edit self, edit tasks: [Task<State>], id: TaskId) {
  spec was_sound = (old self).is_sound(old tasks) and not (old self).order().has(id)

  claim @order() == (old self).order() + [id]
  claim only_sleeper_links_differ(old tasks, tasks)
  claim if was_sound { only_entries_of(@order(), old tasks, tasks) }
  claim if was_sound { @is_sound(tasks) }

  @by_cluster[tasks[id].entry.cluster].push(edit tasks, :cluster_sleepers, id)
  @by_age.push(edit tasks, :sleepers, id)
  prove if was_sound { @by_age.is_linked(tasks, :sleepers) }
  prove if was_sound {
    every chain in @by_cluster { chain.is_linked(tasks, :cluster_sleepers) }
  }

  proof if was_sound {
    prove every at, chain in @by_cluster { keeps_order(chain.order, @order()) } by {
      joining_keeps_order((old @by_cluster)[at].order, (old self).order(), id)
    }
  }
}

internal inline fn Sleepers.remove<State: Owned>(edit self, edit tasks: [Task<State>], id: TaskId) {
  spec was_sound = (old self).is_sound(old tasks) and (old self).order().has(id)

  claim @order() == all_but((old self).order(), id)
  claim only_sleeper_links_differ(old tasks, tasks)
  claim if was_sound { only_entries_of((old self).order(), old tasks, tasks) }
  claim if was_sound { @is_sound(tasks) }

  @by_cluster[tasks[id].entry.cluster].remove(edit tasks, :cluster_sleepers, id)
  @by_age.remove(edit tasks, :sleepers, id)
  prove if was_sound { @by_age.is_linked(tasks, :sleepers) }
  prove if was_sound {
    every chain in @by_cluster { chain.is_linked(tasks, :cluster_sleepers) }
  }

  proof if was_sound {
    prove every at, chain in @by_cluster { keeps_order(chain.order, @order()) } by {
      leaving_keeps_order((old @by_cluster)[at].order, (old self).order(), id)
    }
  }
}

internal spec fn only_sleeper_links_differ<State: Owned>(
  before: [Task<State>],
  after: [Task<State>],
) -> Bool {
  after.size == before.size and every id, task in after {
    was = before[id]
    task.has_kernel_fields_of(was)
      and task.has_ticket_of(was)
      and task.entry.passes == was.entry.passes
      and task.entry.spinning_since == was.entry.spinning_since
      and task.entry.mutex == was.entry.mutex
      and task.entry.activity == was.entry.activity
      and task.links(:arrival) == was.links(:arrival)
      and task.links(:cluster) == was.links(:cluster)
  }
}

// They only depend on these fields of their own records.
internal proof fn sleepers_stay_sound<State: Owned>(
  sleepers: Sleepers,
  before: [Task<State>],
  after: [Task<State>],
) {
  require sleepers.is_sound(before)
  require every id in sleepers.order() {
    id < after.size
      and after[id].links(:sleepers) == before[id].links(:sleepers)
      and after[id].links(:cluster_sleepers) == before[id].links(:cluster_sleepers)
      and after[id].entry.cluster == before[id].entry.cluster
  }

  claim sleepers.is_sound(after)
}

internal proof fn firsts_slept_longest<State: Owned>(
  sleepers: Sleepers,
  tasks: [Task<State>],
  cluster: u32,
  otherwise: TaskId,
) {
  require sleepers.is_sound(tasks)

  claim sleepers.first() == sleepers.order().first()
  claim sleepers.first_in(cluster, otherwise)
    == (first_filed_under(cluster, sleepers.order(), tasks) else otherwise)

  if cluster < sleepers.by_cluster.size {
    first_is_oldest(sleepers.by_cluster[cluster].order, sleepers.order(), tasks, cluster)
  }
}
