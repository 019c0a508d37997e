// Counts the waiters for one mutex that are asleep, so that a queue with none is never searched.

import ./task { TaskId, all_but, is_distinct }

internal type Sleepers {
  internal readonly count: Size = 0,
  // The tasks that it's meant to count, in the order that they were told to sleep.
  internal readonly order: ProofOnly<List<TaskId>> = proof_only([]),
}

internal spec fn Sleepers.is_sound(self) -> Bool { @count == @order.size and is_distinct(@order) }

internal fn Sleepers.new() -> Sleepers { Sleepers {} }

internal inline fn Sleepers.push(edit self, id: TaskId) {
  claim @order == old @order + [id]
  claim if (old self).is_sound() and not (old @order).has(id) { @is_sound() }

  @count += 1
  @order = proof_only(@order + [id])
}

internal inline fn Sleepers.remove(edit self, id: TaskId) {
  claim @order == all_but(old @order, id)
  claim if (old self).is_sound() and (old @order).has(id) { @is_sound() }

  @count -= 1
  @order = proof_only(all_but(@order, id))
}
