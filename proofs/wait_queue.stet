// What it means for a queue to agree with the table of tasks, and the lemmas that keep it so.

part of wait_queue

// It has a count for each waiter, which the queue itself is too quick to keep.
spec data Tally { overtaken: List<Int> }

spec fn Tally.without(self, place: Int) -> Tally {
  if 0 <= place < @overtaken.size { Tally { overtaken: @overtaken.without(place) } } else { self }
}

spec fn Tally.raised_through(self, place: Int) -> Tally {
  if not (0 <= place < @overtaken.size) { return self }
  Tally { overtaken: @overtaken[..place + 1].map(times => times + 1) + @overtaken[place + 1..] }
}

// Whether the waiters' entries in this table say what the queue means them to.
internal spec fn WaitQueue.is_sound<State: Owned>(self, tasks: [Task<State>]) -> Bool {
  opaque

  claim if result {
    @size == @order().size
      and @overtaken().size == @size
      and @first() == @order().first()
      and @overtakes == (@overtaken().first() else 0)
      and is_distinct(@order())
      and every id in @order() { id < tasks.size }
  }

  @by_arrival.is_linked(tasks, :arrival)
    and @size == @order().size
    and @files_by_cluster(tasks)
    and @counts_overtakes(tasks)
}

// The sums of `passes` are the real counts, and `overtakes` is the first and the largest of them.
spec fn WaitQueue.counts_overtakes<State: Owned>(self, tasks: [Task<State>]) -> Bool {
  overtaken = @overtaken()
  overtaken.size == @order().size
    and @overtakes == (overtaken.first() else 0)
    and (every i, id in @order() {
      every j in i + 1..=overtaken.size {
        behind = if j < overtaken.size { overtaken[j] } else { 0 }
        overtaken[i] >= behind
          and if j == i + 1 {
            id < tasks.size and overtaken[i] == tasks[id].entry.passes + behind
          }
      }
    })
}

// Each cluster's chain has the waiters that joined from there, in the same order as the queue.
spec fn WaitQueue.files_by_cluster<State: Owned>(self, tasks: [Task<State>]) -> Bool {
  (every filed in @by_cluster {
    filed.chain.is_linked(tasks, :cluster) and filed.size == filed.chain.order.size
  })
    and (every id in @order() {
      id < tasks.size
        and tasks[id].entry.cluster < @by_cluster.size
        and @by_cluster[tasks[id].entry.cluster].chain.order.has(id)
    })
    and (every cluster, filed in @by_cluster {
      every id in filed.chain.order { @order().has(id) and tasks[id].entry.cluster == cluster }
    })
    and every filed in @by_cluster { keeps_order(filed.chain.order, @order()) }
}

// Whether the tables agree on all that's the kernel's or the mutex's to change.
internal spec fn only_queue_fields_differ<State: Owned>(
  before: [Task<State>],
  after: [Task<State>],
) -> Bool {
  after.size == before.size and every id, task in after {
    task.has_kernel_fields_of(before[id])
      and task.entry.mutex == before[id].entry.mutex
      and task.entry.activity == before[id].entry.activity
      and task.entry.spinning_since == before[id].entry.spinning_since
  }
}

// A queue only depends on these fields of its own waiters.
internal proof fn queue_stays_sound<State: Owned>(
  queue: WaitQueue,
  before: [Task<State>],
  after: [Task<State>],
) {
  require queue.is_sound(before)
  require every id in queue.order() {
    id < after.size
      and after[id].links(:arrival) == before[id].links(:arrival)
      and after[id].links(:cluster) == before[id].links(:cluster)
      and after[id].entry.cluster == before[id].entry.cluster
      and after[id].entry.passes == before[id].entry.passes
  }

  claim queue.is_sound(after)
}

internal proof fn sizes_are_counts<State: Owned>(
  queue: WaitQueue,
  tasks: [Task<State>],
  cluster: u32,
) {
  require queue.is_sound(tasks)

  claim queue.size_in(cluster) == queue.order().count(id => is_filed_under(cluster, id, tasks))

  has_all_filed_under(
    cluster,
    if cluster < queue.by_cluster.size { queue.by_cluster[cluster].chain.order } else { [] },
    queue.order(),
    tasks,
  )
}
