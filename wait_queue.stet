// The waiters for one mutex, and the choice of who gets it next. Every change takes constant time.
// Finding the first sleeper takes a step for each waiter in front of it.
//
// A waiter is overtaken when the lock goes to a task that joined the queue after it. Whoever
// overtakes a waiter also overtakes everyone in front of it, so the first waiter has always been
// overtaken the most, and only its count has to be held to the limit.
//
// To know that count when the first waiter changes, each overtake is noted on the last waiter that
// it passed. A waiter's count is then the sum of `passes` from its own entry to the queue's end.

part proofs/wait_queue

import ./chain {
  Chain, all_but, first_filed_under, first_is_oldest, going_first_keeps_order, has_all_filed_under,
  is_distinct, joining_keeps_order, keeps_order, leaving_keeps_order, only_entries_of,
}
import ./sleepers { first_sleeper_is_oldest, first_sleeper_of, first_sleeper_under }
import ./spinning { Holds }
import ./task { Task, TaskId, Ticket, is_filed_under }

internal type WaitQueue {
  internal readonly max_overtakes: u32,
  internal readonly allows_takeovers: Bool,
  // How many times the first waiter has been overtaken.
  internal readonly overtakes: u32 = 0,
  internal readonly size: Size = 0,
  // How many times the queue has moved up, by a handoff or because its first waiter timed out.
  // Other timeouts don't count, since they bring the waiters in front no nearer to the lock.
  internal readonly advances: Size = 0,
  by_arrival: Chain = Chain.new(),
  by_cluster: List<ClusterQueue>,
  tally: ProofOnly<Tally> = proof_only(Tally { overtaken: [] }),
}
  claim @overtakes <= @max_overtakes

// The waiters that are filed under one cluster.
data ClusterQueue {
  chain: Chain = Chain.new(),
  size: Size = 0,
  // How many times the oldest of them has left, less the times that it has been put back.
  advances: Size = 0,
}

// The waiters, in the order that they joined.
internal spec fn WaitQueue.order(self) -> [TaskId] { @by_arrival.order }

internal spec fn WaitQueue.size_in(self, cluster: u32) -> Int {
  if cluster < @by_cluster.size { @by_cluster[cluster].size } else { 0 }
}

internal spec fn WaitQueue.advances_in(self, cluster: u32) -> Int {
  if cluster < @by_cluster.size { @by_cluster[cluster].advances } else { 0 }
}

internal spec fn WaitQueue.oldest_in<State: Owned>(
  self,
  tasks: [Task<State>],
  cluster: u32,
) -> TaskId? {
  first_filed_under(cluster, @order(), tasks)
}

// How many times each of them has really been overtaken.
internal spec fn WaitQueue.overtaken(self) -> [Int] { @tally.overtaken }

// The counts once the lock has gone to the waiter in this place, and so passed all those in front.
internal spec fn after_handoff(overtaken: [Int], place: Int) -> [Int] {
  require 0 <= place < overtaken.size

  overtaken[..place].map(times => times + 1) + overtaken[place + 1..]
}

// The favorite, if it's a waiter and would pass nobody who's at the limit. Failing that, the oldest
// waiter from this cluster, unless that would pass someone who's at the limit, or it's off its core
// while the oldest of all is running or takeovers are allowed. Otherwise it's the oldest of all.
internal spec fn WaitQueue.rightful_heir<State: Owned>(
  self,
  tasks: [Task<State>],
  cluster: u32,
  favorite: TaskId?,
) -> TaskId {
  require @is_sound(tasks), @order().size > 0

  if favorite is some(named) and @order().find(named) is some(at) and @may_pass(at) { return named }

  first = @order()[0]
  place = @order().find_where(id => tasks[id].entry.cluster == cluster) else return first
  near = @order()[place]
  is_worthwhile = tasks[near].is_running or not (tasks[first].is_running or @allows_takeovers)
  if @may_pass(place) and is_worthwhile { near } else { first }
}

// Whether all those in front of this place may be overtaken once more.
spec fn WaitQueue.may_pass(self, place: Int) -> Bool {
  require 0 <= place <= @overtaken().size

  every times in @overtaken()[..place] { times < @max_overtakes }
}

internal fn WaitQueue.new(clusters: Size, max_overtakes: u32, allows_takeovers: Bool) -> WaitQueue {
  WaitQueue { max_overtakes, allows_takeovers, by_cluster: List.filled(clusters, ClusterQueue {}) }
}

internal fn WaitQueue.clusters(self) -> Size { @by_cluster.size }

internal inline fn WaitQueue.first(self) -> TaskId? { @by_arrival.first() }

internal fn WaitQueue.push<State: Owned>(edit self, edit tasks: [Task<State>], id: TaskId) {
  spec was_sound = (old self).is_sound(old tasks) and not (old self).order().has(id)

  claim @order() == (old self).order() + [id]
  claim @overtaken() == (old self).overtaken() + [0]
  claim tasks[id].entry.turn == @advances + old @size
    and tasks[id].entry.cluster == tasks[id].cluster
    and tasks[id].entry.cluster_turn
      == @advances_in(tasks[id].cluster) + (old self).size_in(tasks[id].cluster)
    and not tasks[id].has_spun_out()
  claim every cluster: u32 { @advances_in(cluster) == (old self).advances_in(cluster) }
  claim every other, task in tasks { other == id or task.has_ticket_of((old tasks)[other]) }
  claim only_queue_fields_differ(old tasks, tasks)
  claim if was_sound { only_entries_of(@order(), old tasks, tasks) }
  claim if was_sound { @is_sound(tasks) }

  cluster = tasks[id].cluster
  tasks[id].entry.cluster = cluster
  tasks[id].entry.passes = 0
  tasks[id].entry.has_spun_out = false
  tasks[id].entry.turn = @advances + @size
  edit neighbors = @by_cluster[cluster]
  tasks[id].entry.cluster_turn = neighbors.advances + neighbors.size
  neighbors.chain.push(edit tasks, :cluster, id)
  neighbors.size += 1
  @by_arrival.push(edit tasks, :arrival, id)
  @size += 1
  @tally = proof_only(Tally { overtaken: @overtaken() + [0] })

  prove if was_sound { @by_arrival.is_linked(tasks, :arrival) }
  prove if was_sound {
    every filed in @by_cluster { filed.chain.is_linked(tasks, :cluster) }
  }

  proof if was_sound {
    prove every at, filed in @by_cluster { keeps_order(filed.chain.order, @order()) } by {
      joining_keeps_order((old @by_cluster)[at].chain.order, (old self).order(), id)
    }
  }
}

// Takes a waiter out, and leaves the others with the places and the counts that they had.
internal fn WaitQueue.remove<State: Owned>(edit self, edit tasks: [Task<State>], id: TaskId) {
  spec was_sound = (old self).is_sound(old tasks) and (old self).order().has(id)

  claim @order() == all_but((old self).order(), id)
  claim if was_sound {
    @advances == old @advances + Int((old self).order()[0] == id)
  }

  claim if was_sound {
    every cluster: u32 {
      moves_up = (old self).oldest_in(old tasks, cluster) == id
      @advances_in(cluster) == (old self).advances_in(cluster) + Int(moves_up)
    }
  }

  claim every other, task in tasks { task.has_ticket_of((old tasks)[other]) }
  claim if was_sound and (old self).order().find(id) is some(place) {
    @overtaken() == (old self).overtaken().without(place)
  }

  claim @overtakes <= old @overtakes
  claim only_queue_fields_differ(old tasks, tasks)
  claim if was_sound { only_entries_of((old self).order(), old tasks, tasks) }
  claim if was_sound { @is_sound(tasks) }

  home = tasks[id].entry.cluster
  prove if was_sound {
    @by_cluster[home].chain.starts_with(id) == (@oldest_in(tasks, home) == id)
  } by {
    first_is_oldest(@by_cluster[home].chain.order, @order(), tasks, home)
  }

  passes = tasks[id].entry.passes
  is_first = @by_arrival.starts_with(id)
  forgotten = if is_first { passes } else { 0 }
  in_front = tasks[id].links(:arrival).previous
  tasks[in_front].entry.passes += passes - forgotten
  @overtakes -= forgotten
  @advances += Int(is_first)
  @tally = proof_only(@tally.without(@order().find(id) else -1))
  prove if was_sound and @order().find(id) is some(place) {
    is_first == (place == 0) and (is_first or in_front == @order()[place - 1])
  }

  prove if was_sound {
    @by_cluster[home].chain.is_linked(tasks, :cluster) and @by_cluster[home].chain.order.has(id)
  }

  edit neighbors = @by_cluster[home]
  neighbors.advances += Int(neighbors.chain.starts_with(id))
  neighbors.chain.remove(edit tasks, :cluster, id)
  neighbors.size -= 1
  prove if was_sound { @by_arrival.is_linked(tasks, :arrival) }
  prove if was_sound {
    every filed in @by_cluster { filed.chain.is_linked(tasks, :cluster) }
  }

  @by_arrival.remove(edit tasks, :arrival, id)
  @size -= 1
  prove if was_sound { @by_arrival.is_linked(tasks, :arrival) }
  prove if was_sound {
    every filed in @by_cluster { filed.chain.is_linked(tasks, :cluster) }
  }

  prove if was_sound { @counts_overtakes(tasks) }
  proof if was_sound {
    prove every at, filed in @by_cluster { keeps_order(filed.chain.order, @order()) } by {
      leaving_keeps_order((old @by_cluster)[at].chain.order, (old self).order(), id)
    }
  }
}

// Takes out the waiter that gets the lock when it's released in this cluster. Any favorite has to
// be one of the waiters.
internal fn WaitQueue.pop<State: Owned>(
  edit self,
  edit tasks: [Task<State>],
  cluster: u32,
  favorite: TaskId? = none,
) -> TaskId? {
  spec was_sound = (old self).is_sound(old tasks)
    and (if favorite is some(named) { (old self).order().has(named) })

  claim (result is none) == (old @size == 0)
  claim if was_sound and result is not none { @advances == old @advances + 1 }
  claim if was_sound {
    every filed: u32 {
      moves_up = result is some(heir)
        and tasks[heir].entry.cluster == filed
        and (favorite != heir or (old self).oldest_in(old tasks, filed) == heir)
      @advances_in(filed) == (old self).advances_in(filed) + Int(moves_up)
    }
  }

  claim every other, task in tasks { task.has_ticket_of((old tasks)[other]) }
  claim if was_sound and result is some(heir) {
    (old self).order().has(heir) and @order() == all_but((old self).order(), heir)
  }

  claim if was_sound and result is some(heir) and (old self).order().find(heir) is some(place) {
    @overtaken() == after_handoff((old self).overtaken(), place)
  }

  claim if was_sound and result is some(heir) {
    heir == (old self).rightful_heir(old tasks, cluster, favorite)
  }

  claim if was_sound and @overtakes > old @overtakes {
    @overtakes == old @overtakes + 1
      and result is some(heir)
      and (tasks[heir].entry.cluster == cluster or favorite == heir)
  }

  claim only_queue_fields_differ(old tasks, tasks)
  claim if was_sound { only_entries_of((old self).order(), old tasks, tasks) }
  claim if was_sound { @is_sound(tasks) }

  if @size == 0 { return none }
  first = @by_arrival.first() else panic("the queue's size is the length of its chain")
  near = @by_cluster[cluster].chain.first_or(first)
  prove if was_sound {
    near == @order()[@order().find_where(id => tasks[id].entry.cluster == cluster) else 0]
  }

  // An heir that's off its core sends every spinner to sleep, which costs far more than a move. The
  // first waiter doesn't if it's running, or if a running task can take over from it.
  would_stall = (not tasks[near].is_running) & (tasks[first].is_running | @allows_takeovers)
  preferred = favorite else (if would_stall { first } else { near })

  // The limit holds for a favorite too.
  is_overtake = (preferred != first) & (@overtakes < @max_overtakes)
  heir = if is_overtake { preferred } else { first }

  @note_overtake(edit tasks, heir, is_overtake)

  // Every handoff moves the queue up, but `remove` only counts one to the first waiter.
  @advances += Int(is_overtake)
  prove if was_sound { @is_sound(tasks) }
  @remove(edit tasks, heir)
  heir
}

// Puts back a waiter that was the first when `pop` took it out, and had been overtaken this many
// times. Its entry still has its cluster, and whether it has spun out.
internal fn WaitQueue.put_back<State: Owned>(
  edit self,
  edit tasks: [Task<State>],
  id: TaskId,
  overtakes: u32,
) {
  require @overtakes <= overtakes <= @max_overtakes
  spec was_sound = (old self).is_sound(old tasks) and not (old self).order().has(id)
  spec home = (old tasks)[id].entry.cluster

  claim @order() == [id] + (old self).order()
  claim @overtaken() == [Int(overtakes)] + (old self).overtaken() and @overtakes == overtakes
  claim @advances == old @advances
  claim every cluster: u32 {
    @advances_in(cluster) == (old self).advances_in(cluster) - Int(cluster == home)
  }

  claim if was_sound {
    every cluster: u32 {
      @oldest_in(tasks, cluster)
        == if cluster == home { id } else { (old self).oldest_in(old tasks, cluster) }
    }
  }

  claim tasks[id].entry.turn == @advances
    and tasks[id].entry.cluster == home
    and tasks[id].entry.cluster_turn == @advances_in(home)
    and tasks[id].has_spun_out() == (old tasks)[id].has_spun_out()
  claim every other, task in tasks { other == id or task.has_ticket_of((old tasks)[other]) }
  claim only_queue_fields_differ(old tasks, tasks)
  claim if was_sound { only_entries_of(@order(), old tasks, tasks) }
  claim if was_sound { @is_sound(tasks) }

  tasks[id].entry.passes = overtakes - @overtakes
  @overtakes = overtakes
  tasks[id].entry.turn = @advances
  edit neighbors = @by_cluster[tasks[id].entry.cluster]
  neighbors.advances -= 1
  tasks[id].entry.cluster_turn = neighbors.advances
  neighbors.chain.push_front(edit tasks, :cluster, id)
  neighbors.size += 1
  @by_arrival.push_front(edit tasks, :arrival, id)
  @size += 1
  @tally = proof_only(Tally { overtaken: [Int(overtakes)] + @overtaken() })

  prove if was_sound { @by_arrival.is_linked(tasks, :arrival) }
  prove if was_sound {
    every filed in @by_cluster { filed.chain.is_linked(tasks, :cluster) }
  }

  prove if was_sound { @counts_overtakes(tasks) }
  proof if was_sound {
    prove every at, filed in @by_cluster { keeps_order(filed.chain.order, @order()) } by {
      going_first_keeps_order((old @by_cluster)[at].chain.order, (old self).order(), id)
    }
  }
}

// Takes out a waiter that gets the lock ahead of its turn, and so overtakes all those in front.
internal fn WaitQueue.let_pass<State: Owned>(edit self, edit tasks: [Task<State>], id: TaskId) {
  require @overtakes < @max_overtakes
  spec was_sound = (old self).is_sound(old tasks) and (old self).order().has(id)

  claim @order() == all_but((old self).order(), id)
  claim if was_sound and (old self).order().find(id) is some(place) {
    @overtaken() == after_handoff((old self).overtaken(), place)
      and @advances == old @advances + Int(place == 0)
  }

  claim if was_sound {
    every cluster: u32 {
      moves_up = (old self).oldest_in(old tasks, cluster) == id
      @advances_in(cluster) == (old self).advances_in(cluster) + Int(moves_up)
    }
  }

  claim every other, task in tasks { task.has_ticket_of((old tasks)[other]) }
  claim only_queue_fields_differ(old tasks, tasks)
  claim if was_sound { only_entries_of((old self).order(), old tasks, tasks) }
  claim if was_sound { @is_sound(tasks) }

  @note_overtake(edit tasks, id, is_overtake: true)
  prove if was_sound { @is_sound(tasks) }
  @remove(edit tasks, id)
}

// Notes an overtake on the waiter that's about to get the lock. As that's removed, the note moves
// to the waiter in front, and so counts for all that it passed. `is_overtake` saves `pop` a branch.
inline fn WaitQueue.note_overtake<State: Owned>(
  edit self,
  edit tasks: [Task<State>],
  id: TaskId,
  is_overtake: Bool,
) {
  proved require if is_overtake { @overtakes < @max_overtakes }

  tasks[id].entry.passes += u32(Int(is_overtake))
  @overtakes += u32(Int(is_overtake))
  @tally =
    proof_only(if is_overtake { @tally.raised_through(@order().find(id) else -1) } else { @tally })
}

// The holds that a waiter expects. Its two counts are exact if all leave in order. Otherwise they
// can drift, so they're capped at the number of waiters.
internal inline fn WaitQueue.holds_for(self, ticket: Ticket, owner_cluster: u32) -> Holds {
  arrival_count = min(@arrival_count(ticket), @size)
  cluster_count = min(@cluster_count(ticket), @by_cluster[ticket.cluster].size)
  @forecast(ticket, owner_cluster, arrival_count, cluster_count)
}

// The most that `holds_for` can be until a waiter leaves, however many join.
internal inline fn WaitQueue.most_holds_for_now(self, ticket: Ticket, owner_cluster: u32) -> Holds {
  @forecast(ticket, owner_cluster, @arrival_count(ticket), @cluster_count(ticket))
}

// The most that it can ever be from now on, whoever leaves and wherever the lock goes.
internal inline fn WaitQueue.most_holds_ever(self, ticket: Ticket) -> Holds {
  max(@arrival_count(ticket), @cluster_count(ticket)) + Int(ticket.has_spun_out) * @max_overtakes
}

inline fn WaitQueue.arrival_count(self, ticket: Ticket) -> Holds {
  max(ticket.turn - @advances, 0) + 1
}

inline fn WaitQueue.cluster_count(self, ticket: Ticket) -> Holds {
  max(ticket.cluster_turn - @by_cluster[ticket.cluster].advances, 0) + 1
}

inline fn WaitQueue.forecast(
  self,
  ticket: Ticket,
  owner_cluster: u32,
  arrival_count: Holds,
  cluster_count: Holds,
) -> Holds {
  overtakes_left = @max_overtakes - @overtakes
  is_near = ticket.cluster == owner_cluster

  // A near waiter passes the far ones, if the limit lets the lock stay in its cluster that long.
  passes_others = is_near & (cluster_count <= overtakes_left)

  // Most far waiters aren't overtaken for long. One that has spun out expects to be, to the limit.
  is_passed = ticket.has_spun_out & (not is_near)

  // There are no branches here, since the processor couldn't predict them.
  max(Int(not passes_others) * arrival_count, cluster_count) + Int(is_passed) * overtakes_left
}

internal inline fn WaitQueue.first_sleeper<State: Owned>(self, tasks: [Task<State>]) -> TaskId? {
  claim if @is_sound(tasks) { result == first_sleeper_of(@order(), tasks) }

  sleepers.first_in(@by_arrival, tasks, :arrival)
}

// The kernel may have moved an owner to a cluster that the mutex doesn't have, and nobody is filed
// under that.
internal inline fn WaitQueue.first_sleeper_in<State: Owned>(
  self,
  tasks: [Task<State>],
  cluster: u32,
) -> TaskId? {
  claim if @is_sound(tasks) { result == first_sleeper_under(cluster, @order(), tasks) }

  if cluster >= @by_cluster.size { return none }
  proof if @is_sound(tasks) {
    first_sleeper_is_oldest(@by_cluster[cluster].chain.order, @order(), tasks, cluster)
  }

  sleepers.first_in(@by_cluster[cluster].chain, tasks, :cluster)
}

// The waiters, in the order that they joined.
internal fn WaitQueue.list<State: Owned>(self, tasks: [Task<State>]) -> List<TaskId> {
  claim if @is_sound(tasks) { result == @order() }

  @by_arrival.list(tasks, :arrival)
}
