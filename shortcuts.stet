// Lets the simulator skip the calls on a mutex whose answers it knows. proved.stet shows that these
// do what the calls that they stand for would have.

part of spinsleep

// Stands for a poll that the owner is certain to make at this time, which may be still to come.
internal inline fn Mutex.enter_at<State: Owned>(
  edit self,
  edit tasks: [Task<State>],
  id: TaskId,
  at: Cycles,
) {
  proved require @owner == id

  claim identical(self, Mutex {
    ..old self,
    entered_at: old @entered_at else at,
    is_told_early: true,
    takeover_opening: none,
  })

  claim if (old self).is_sound(old tasks) { @is_still_sound(old tasks, tasks) }
  claim only_concerns(id, old tasks, tasks)

  @admit_owner(edit tasks, id, at)
  @is_told_early = true
}

// Takes back a call of `count_hold`, given the average from before it.
internal fn Mutex.uncount_hold(edit self, typical_hold: Cycles?) { @typical_hold = typical_hold }

// The most holds that any of a group of waiters can expect, until a waiter leaves and from now on.
internal data Ceiling { most_holds_for_now: Holds = 1, most_holds_ever: Holds = 1 }

// Adds the waiter with this ticket to the group.
internal inline fn Ceiling.cover<State: Owned>(
  edit self,
  mutex: Mutex,
  tasks: [Task<State>],
  ticket: Ticket,
) {
  claim @most_holds_for_now == max(old @most_holds_for_now, mutex.most_holds_for_now(tasks, ticket))
  claim @most_holds_ever == max(old @most_holds_ever, mutex.most_holds_ever(ticket))

  for_now = mutex.queue.most_holds_for_now(ticket, tasks[mutex.present_owner()].cluster)
  @most_holds_for_now = max(@most_holds_for_now, for_now)
  @most_holds_ever = max(@most_holds_ever, mutex.queue.most_holds_ever(ticket))
}

// Once a waiter has left, only `most_holds_ever` is sure to hold, unless the caller knows that no
// forecast has grown.
internal inline fn Ceiling.raise_unless(edit self, is_steady: Bool) {
  @most_holds_for_now = if is_steady { @most_holds_for_now } else { @most_holds_ever }
}

// Whether the forecast lets a waiter with this ticket spin, as the queue stands.
internal inline fn Mutex.is_worth_spinning<State: Owned>(
  self,
  tasks: [Task<State>],
  ticket: Ticket,
) -> Bool {
  claim result == @is_forecast_brief(tasks, ticket)

  @is_worth_spinning_through(@queue.holds_for(ticket, tasks[@present_owner()].cluster))
}

internal inline fn Mutex.is_worth_spinning_through(self, holds: Holds) -> Bool {
  spinning.is_worth_spinning(@typical_hold else 0, holds, @sleep_cost)
}

// Stands for a poll that a waiter is certain to make at this later time, if it would be told to
// spin as things stand. Otherwise it changes nothing, and returns false.
internal inline fn Mutex.spin_from<State: Owned>(
  edit self,
  edit tasks: [Task<State>],
  id: TaskId,
  at: Cycles,
) -> Bool {
  require tasks[id].waits_for(@id)

  spec was_sound = (old self).is_sound(old tasks)

  claim if was_sound { @is_still_sound(old tasks, tasks) }
  claim only_concerns(id, old tasks, tasks) and identical(self, old self)
  claim if not result { identical(tasks, old tasks) }
  claim if result {
    tasks[id].spinning_since() == at and @is_told_to_spin(tasks, id, at)
  }

  // An owner that's yet to enter might do so before then, which would bring the cutoff nearer.
  will_spin = tasks[id].entry.activity is :undecided
    and @entered_at is not none
    and @is_worth_spinning(tasks, tasks[id].ticket())
    and tasks[@present_owner()].is_running
    and @held_for(at) < @sleep_cost
  if will_spin {
    tasks[id].entry.activity = :spinning
    tasks[id].entry.spinning_since = at
  }

  proof if was_sound { queue_stays_sound(@queue, old tasks, tasks) }
  will_spin
}

// How long it will be, at least, before a cutoff stops a waiter that has just been told to spin.
internal inline fn Mutex.time_to_cutoff<State: Owned>(
  self,
  waiter: Task<State>,
  now: Cycles,
) -> Int {
  claim result == @cutoff(waiter, now) - now

  spinning.time_to_cutoff(@held_for(now), now - waiter.entry.spinning_since, @sleep_cost)
}
