// What it means for one chain to have some of another's tasks, in the same order.

part of chain

// Whether any two tasks that are in both lists come in the same order in each.
internal spec fn keeps_order(some_ids: [TaskId], all_ids: [TaskId]) -> Bool {
  opaque
  every i, a in some_ids {
    every j, b in some_ids {
      every k, c in all_ids {
        every l, d in all_ids {
          if a == c and b == d and i < j { k < l }
        }
      }
    }
  }
}

internal proof fn leaving_keeps_order(some_ids: [TaskId], all_ids: [TaskId], id: TaskId) {
  require keeps_order(some_ids, all_ids)

  claim keeps_order(some_ids, all_but(all_ids, id))
  claim keeps_order(all_but(some_ids, id), all_but(all_ids, id))
}

internal proof fn joining_keeps_order(some_ids: [TaskId], all_ids: [TaskId], id: TaskId) {
  require keeps_order(some_ids, all_ids), not some_ids.has(id), not all_ids.has(id)

  claim keeps_order(some_ids, all_ids + [id])
  claim keeps_order(some_ids + [id], all_ids + [id])
}

internal proof fn going_first_keeps_order(some_ids: [TaskId], all_ids: [TaskId], id: TaskId) {
  require keeps_order(some_ids, all_ids), not some_ids.has(id), not all_ids.has(id)

  claim keeps_order(some_ids, [id] + all_ids)
  claim keeps_order([id] + some_ids, [id] + all_ids)
}

// The first of a cluster's chain is the first in the whole list that's filed under that cluster.
internal proof fn first_is_oldest<State: Owned>(
  some_ids: [TaskId],
  all_ids: [TaskId],
  tasks: [Task<State>],
  cluster: u32,
) {
  require keeps_order(some_ids, all_ids), every id in all_ids { id < tasks.size }
  require every id in some_ids { all_ids.has(id) and tasks[id].entry.cluster == cluster }
  require every id in all_ids { some_ids.has(id) or tasks[id].entry.cluster != cluster }

  claim some_ids.first() == first_filed_under(cluster, all_ids, tasks)
}

internal proof fn has_all_filed_under<State: Owned>(
  cluster: u32,
  some_ids: [TaskId],
  all_ids: [TaskId],
  tasks: [Task<State>],
) {
  require is_distinct(some_ids), is_distinct(all_ids)
  require every id: TaskId {
    some_ids.has(id) == (all_ids.has(id) and is_filed_under(cluster, id, tasks))
  }

  claim some_ids.size == all_ids.count(id => is_filed_under(cluster, id, tasks))

  if all_ids.last() is some(last) {
    has_all_filed_under(cluster, all_but(some_ids, last), all_ids[..all_ids.size - 1], tasks)
  }
}

// Whether every other task's entry is the same in both tables.
internal spec fn only_entries_of<State: Owned>(
  ids: [TaskId],
  before: [Task<State>],
  after: [Task<State>],
) -> Bool {
  after.size == before.size and every id, task in after {
    if not has_position(ids, id) { task.has_entry_of(before[id]) }
  }
}
