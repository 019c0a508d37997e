// The waiters for one mutex that are asleep, in the order that they were told to sleep. Each
// cluster's are also linked by themselves, so that the first of them can be found in constant time.

part proofs/sleepers

import ./task {
  Chain, Task, TaskId, all_but, first_filed_under, is_distinct, joining_keeps_order, keeps_order,
  leaving_keeps_order, only_entries_of,
}

internal type Sleepers { by_age: Chain = Chain.new(), by_cluster: List<Chain> }

internal spec fn Sleepers.order(self) -> [TaskId] { @by_age.order }

internal fn Sleepers.new(clusters: Size) -> Sleepers {
  Sleepers { by_cluster: List.filled(clusters, Chain.new()) }
}

internal inline fn Sleepers.first(self) -> TaskId? { @by_age.first() }

// The first that's filed under this cluster. The kernel may have moved an owner to a cluster that
// the mutex doesn't have, and nobody is filed under that.
internal inline fn Sleepers.first_in(self, cluster: u32, otherwise: TaskId) -> TaskId {
  if @by_cluster.get(cluster) is some(chain) { chain.first_or(otherwise) } else { otherwise }
}

internal inline fn Sleepers.push<State: Owned>(edit self, edit tasks: [Task<State>], id: TaskId) {
  spec was_sound = (old self).is_sound(old tasks) and not (old self).order().has(id)

  claim @order() == (old self).order() + [id]
  claim only_sleeper_links_differ(old tasks, tasks)
  claim if was_sound { only_entries_of(@order(), old tasks, tasks) }
  claim if was_sound { @is_sound(tasks) }

  @by_cluster[tasks[id].entry.cluster].push(edit tasks, :cluster_sleepers, id)
  @by_age.push(edit tasks, :sleepers, id)
  prove if was_sound {
    every chain in @by_cluster { chain.is_linked(tasks, :cluster_sleepers) }
  }

  proof if was_sound {
    prove every at, chain in @by_cluster { keeps_order(chain.order, @order()) } by {
      joining_keeps_order((old @by_cluster)[at].order, (old self).order(), id)
    }
  }
}

internal inline fn Sleepers.remove<State: Owned>(edit self, edit tasks: [Task<State>], id: TaskId) {
  spec was_sound = (old self).is_sound(old tasks) and (old self).order().has(id)

  claim @order() == all_but((old self).order(), id)
  claim only_sleeper_links_differ(old tasks, tasks)
  claim if was_sound { only_entries_of((old self).order(), old tasks, tasks) }
  claim if was_sound { @is_sound(tasks) }

  @by_cluster[tasks[id].entry.cluster].remove(edit tasks, :cluster_sleepers, id)
  @by_age.remove(edit tasks, :sleepers, id)
  prove if was_sound {
    every chain in @by_cluster { chain.is_linked(tasks, :cluster_sleepers) }
  }

  proof if was_sound {
    prove every at, chain in @by_cluster { keeps_order(chain.order, @order()) } by {
      leaving_keeps_order((old @by_cluster)[at].order, (old self).order(), id)
    }
  }
}
