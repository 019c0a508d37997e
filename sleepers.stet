// The waiters for one mutex that are asleep, in the order that they were told to sleep. Each
// cluster's are also linked by themselves, so that the first of them can be found in constant time.

import ./task { Chain, Task, TaskId }
import ./wait_queue { keeps_order }

internal type Sleepers { by_age: Chain = Chain.new(), by_cluster: List<Chain> }

internal spec fn Sleepers.order(self) -> [TaskId] { @by_age.order }

// Whether the links in this table agree with the order, and each cluster's chain has just its own
// sleepers, in that same order.
internal spec fn Sleepers.is_sound<State: Owned>(self, tasks: [Task<State>]) -> Bool {
  @by_age.is_linked(tasks, :sleepers)
    and (every chain in @by_cluster { chain.is_linked(tasks, :cluster_sleepers) })
    and (every id in @order() {
      id < tasks.size
        and tasks[id].entry.cluster < @by_cluster.size
        and @by_cluster[tasks[id].entry.cluster].order.has(id)
    })
    and (every cluster, chain in @by_cluster {
      every id in chain.order { @order().has(id) and tasks[id].entry.cluster == cluster }
    })
    and every chain in @by_cluster { keeps_order(chain.order, @order()) }
}

internal fn Sleepers.new(clusters: Size) -> Sleepers {
  Sleepers { by_cluster: List.filled(clusters, Chain.new()) }
}

internal inline fn Sleepers.first(self) -> TaskId? { @by_age.first() }

// The kernel may have moved an owner to a cluster that the mutex doesn't have, and nobody is filed
// under that.
internal inline fn Sleepers.first_in(self, cluster: u32, otherwise: TaskId) -> TaskId {
  if @by_cluster.get(cluster) is some(chain) { chain.first_or(otherwise) } else { otherwise }
}

internal inline fn Sleepers.push<State: Owned>(edit self, edit tasks: [Task<State>], id: TaskId) {
  @by_cluster[tasks[id].entry.cluster].push(edit tasks, :cluster_sleepers, id)
  @by_age.push(edit tasks, :sleepers, id)
}

internal inline fn Sleepers.remove<State: Owned>(edit self, edit tasks: [Task<State>], id: TaskId) {
  @by_cluster[tasks[id].entry.cluster].remove(edit tasks, :cluster_sleepers, id)
  @by_age.remove(edit tasks, :sleepers, id)
}
