// The lists that are threaded through the tasks' records.

part proofs/chain

import ./task { Lane, Links, Task, TaskId, is_filed_under }

// A doubly linked ring of tasks, in which the last comes before the first. A ring has no ends, so
// its changes need no branches, which the processor couldn't predict. Every call on one chain has
// to name the same lane.
internal type Chain {
  head: Int where no_task <= it <= u32.max_value() = no_task,
  // The tasks that it's meant to have, from the first.
  internal readonly order: ProofOnly<List<TaskId>> = proof_only([]),
}

const no_task = -1

// Whether the links in this table make a ring of `order`.
internal spec fn Chain.is_linked<State: Owned>(self, tasks: [Task<State>], lane: Lane) -> Bool {
  @head == (if @order.size == 0 { no_task } else { Int(@order[0]) })
    and (every id in @order { id < tasks.size })
    and is_distinct(@order)
    and every i, id in @order {
      every j, next in @order {
        if j == i + 1 or (j == 0 and i == @order.size - 1) {
          tasks[id].links(lane).next == next and tasks[next].links(lane).previous == id
        }
      }
    }
}

internal spec fn is_distinct(ids: [TaskId]) -> Bool {
  every j in 0..ids.size {
    every i in 0..j { ids[i] != ids[j] }
  }
}

// A table may have more records than there are ids.
internal spec fn has_position(ids: [TaskId], position: Int) -> Bool {
  0 <= position <= u32.max_value() and ids.has(TaskId(position))
}

// The other tasks, in the order that they had.
internal spec fn all_but(ids: [TaskId], id: TaskId) -> [TaskId] {
  claim if is_distinct(ids) {
    every other: TaskId { result.has(other) == (ids.has(other) and other != id) }
  }

  if ids.find(id) is some(place) { ids.without(place) } else { ids }
}

internal spec fn first_filed_under<State: Owned>(
  cluster: u32,
  ids: [TaskId],
  tasks: [Task<State>],
) -> TaskId? {
  place = try ids.find_where(id => is_filed_under(cluster, id, tasks))
  ids[place]
}

internal fn Chain.new() -> Chain { Chain {} }

internal fn Chain.first(self) -> TaskId? {
  if @head == no_task { none } else { TaskId(@head) }
}

internal inline fn Chain.first_or(self, otherwise: TaskId) -> TaskId {
  TaskId(if @head == no_task { Int(otherwise) } else { @head })
}

internal fn Chain.starts_with(self, id: TaskId) -> Bool { @head == id }

internal inline fn Chain.push<State: Owned>(
  edit self,
  edit tasks: [Task<State>],
  lane: Lane,
  id: TaskId,
) {
  spec was_sound = (old self).is_linked(old tasks, lane) and not (old @order).has(id)

  claim @order == old @order + [id]
  claim if was_sound { @is_linked(tasks, lane) }
  claim every i, task in tasks { task.is_relinked((old tasks)[i], lane) }
  claim if was_sound {
    every other, task in tasks {
      if not has_position(@order, other) { task.links(lane) == (old tasks)[other].links(lane) }
    }
  }

  // If the ring is empty, the task goes between itself and itself.
  first = @first_or(id)
  tasks[id].links(lane).previous = id
  last = replace(edit tasks[first].links(lane).previous, id)
  tasks[last].links(lane).next = id
  tasks[id].links(lane) = Links { previous: last, next: first }
  @head = first
  @order = proof_only(@order + [id])
}

internal inline fn Chain.push_front<State: Owned>(
  edit self,
  edit tasks: [Task<State>],
  lane: Lane,
  id: TaskId,
) {
  spec was_sound = (old self).is_linked(old tasks, lane) and not (old @order).has(id)

  claim @order == [id] + old @order
  claim if was_sound { @is_linked(tasks, lane) }
  claim every i, task in tasks { task.is_relinked((old tasks)[i], lane) }
  claim if was_sound {
    every other, task in tasks {
      if not has_position(@order, other) { task.links(lane) == (old tasks)[other].links(lane) }
    }
  }

  // In a ring, the place after the last is also the one before the first.
  @push(edit tasks, lane, id)
  @head = id
  @order = proof_only([id] + old @order)
}

internal inline fn Chain.remove<State: Owned>(
  edit self,
  edit tasks: [Task<State>],
  lane: Lane,
  id: TaskId,
) {
  spec was_sound = (old self).is_linked(old tasks, lane) and (old @order).has(id)

  claim @order == all_but(old @order, id)
  claim if was_sound { @is_linked(tasks, lane) }
  claim every i, task in tasks { task.is_relinked((old tasks)[i], lane) }
  claim if was_sound {
    every other, task in tasks {
      if not has_position(old @order, other) { task.links(lane) == (old tasks)[other].links(lane) }
    }
  }

  Links { previous, next } = tasks[id].links(lane)
  tasks[previous].links(lane).next = next
  tasks[next].links(lane).previous = previous
  successor = if next == id { no_task } else { Int(next) }
  @head = if @head == id { successor } else { @head }
  @order = proof_only(all_but(@order, id))
}

internal fn Chain.list<State: Owned>(self, tasks: [Task<State>], lane: Lane) -> List<TaskId> {
  claim if @is_linked(tasks, lane) { result == @order }

  first = @first() else return []
  var ids: List<TaskId> = [first], id = tasks[first].links(lane).next
  while id != first {
    invariant if @is_linked(tasks, lane) {
      1 <= ids.size <= @order.size
        and ids == @order[..ids.size]
        and id == @order[if ids.size < @order.size { ids.size } else { 0 }]
    }

    ids.push(id)
    id = tasks[id].links(lane).next
  }

  ids
}
