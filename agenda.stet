// Finds the earliest of a fixed set of alarms. Unlike a heap's items, an alarm can be moved or
// canceled, so the many timeouts that never fire take no room.

import ./spinsleep { Cycles }

// The time of an alarm that isn't set.
internal const unset: Cycles = Int.max_value()

internal data Alarm { at: Cycles, slot: u32 }

// A tournament tree. Its second half has the alarms, and node n has the earlier of 2n and 2n + 1.
internal type Agenda { nodes: List<Alarm> }

internal fn Agenda.new(slots: Size) -> Agenda {
  var leaves = 1
  while leaves < slots { leaves *= 2 }
  Agenda { nodes: List.filled(2 * leaves, Alarm { at: unset, slot: 0 }) }
}

// A tie goes to the lower slot.
internal fn Agenda.earliest(self) -> Alarm { @nodes[1] }

internal fn Agenda.time_of(self, slot: u32) -> Cycles { @nodes[@nodes.size / 2 + slot].at }

internal fn Agenda.set(edit self, slot: u32, at: Cycles) {
  // The winner is carried up, so that no level has to wait to read what the last one stored.
  var node = @nodes.size / 2 + slot, winner = Alarm { at, slot }
  while node > 1 {
    @nodes[node] = winner
    rival = @nodes[node ^ 1]
    rival_is_left = (node & 1) == 1
    winner = if rival.at - Int(rival_is_left) < winner.at { rival } else { winner }
    node /= 2
  }

  @nodes[1] = winner
}

internal fn Agenda.cancel(edit self, slot: u32) { @set(slot, unset) }
