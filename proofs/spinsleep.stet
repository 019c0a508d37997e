// Why a takeover leaves a mutex sound.

part of spinsleep

// The heir and the taker have changed places, and every other task is doing what it was.
proof fn takeover_keeps_sound<State: Owned>(
  was: Mutex,
  before: [Task<State>],
  mutex: Mutex,
  after: [Task<State>],
  heir: TaskId,
  taker: TaskId,
) {
  require was.is_sound(before), was.owner == heir, was.is_open_to_takeover()
  require was.order().has(taker), heir < after.size, taker < after.size
  require mutex.id == was.id, mutex.owner == taker, mutex.entered_at is not none
  require mutex.queue.is_sound(after), mutex.order() == all_but([heir] + was.order(), taker)
  require mutex.sleepers.is_sound(), mutex.sleeping() == was.sleeping().without(taker)
  require only_entries_of([heir] + was.order(), before, after)
  require after[heir].entry.activity is :undecided, after[taker].entry.activity is :not_waiting
  require every id, task in after {
    task.entry.mutex == before[id].entry.mutex
      and (id == heir or id == taker or task.entry.activity == before[id].entry.activity)
  }

  claim mutex.is_still_sound(before, after)

  prove every id: TaskId {
    mutex.order().has(id) == (id == heir or (id != taker and was.order().has(id)))
  }
}
