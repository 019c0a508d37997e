// What it means for the sleepers to agree with the table of tasks, and the lemmas that keep it so.

part of sleepers

// Whether the links in this table agree with the order, and each cluster's chain has just its own
// sleepers, in that same order.
internal spec fn Sleepers.is_sound<State: Owned>(self, tasks: [Task<State>]) -> Bool {
  opaque

  claim if result {
    @first() == @order().first()
      and is_distinct(@order())
      and every id in @order() { id < tasks.size }
  }

  @by_age.is_linked(tasks, :sleepers)
    and (every chain in @by_cluster { chain.is_linked(tasks, :cluster_sleepers) })
    and (every id in @order() {
      id < tasks.size
        and tasks[id].entry.cluster < @by_cluster.size
        and @by_cluster[tasks[id].entry.cluster].order.has(id)
    })
    and (every cluster, chain in @by_cluster {
      every id in chain.order { @order().has(id) and tasks[id].entry.cluster == cluster }
    })
    and every chain in @by_cluster { keeps_order(chain.order, @order()) }
}

internal spec fn only_sleeper_links_differ<State: Owned>(
  before: [Task<State>],
  after: [Task<State>],
) -> Bool {
  after.size == before.size and every id, task in after {
    was = before[id]
    task.has_kernel_fields_of(was)
      and task.has_ticket_of(was)
      and task.entry.passes == was.entry.passes
      and task.entry.spinning_since == was.entry.spinning_since
      and task.entry.mutex == was.entry.mutex
      and task.entry.activity == was.entry.activity
      and task.links(:arrival) == was.links(:arrival)
      and task.links(:cluster) == was.links(:cluster)
  }
}

// They only depend on these fields of their own records.
internal proof fn sleepers_stay_sound<State: Owned>(
  sleepers: Sleepers,
  before: [Task<State>],
  after: [Task<State>],
) {
  require sleepers.is_sound(before)
  require every id in sleepers.order() {
    id < after.size
      and after[id].links(:sleepers) == before[id].links(:sleepers)
      and after[id].links(:cluster_sleepers) == before[id].links(:cluster_sleepers)
      and after[id].entry.cluster == before[id].entry.cluster
  }

  claim sleepers.is_sound(after)
}

internal proof fn first_in_slept_longest<State: Owned>(
  sleepers: Sleepers,
  tasks: [Task<State>],
  cluster: u32,
  otherwise: TaskId,
) {
  require sleepers.is_sound(tasks)

  claim sleepers.first_in(cluster, otherwise)
    == (first_filed_under(cluster, sleepers.order(), tasks) else otherwise)
}
