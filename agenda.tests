type Few = u32 where it < 7

test "the earliest alarm is the first minimum of a plain list" (last: Few, changes: [(Few, Few?)]) {
  var agenda = Agenda.new(Int(last) + 1), times = List.filled(Int(last) + 1, unset)
  expect agenda.earliest().at == unset
  for (pick, time) in changes {
    slot = pick % (last + 1)
    if time is some(at) { agenda.set(slot, at) } else { agenda.cancel(slot) }
    times[slot] = if time is some(at) { at } else { unset }

    expect agenda.time_of(slot) == times[slot]
    expect agenda.earliest().at == times.min()
    if agenda.earliest().at != unset {
      expect Int(agenda.earliest().slot) == times.find_min_by(at => at)
    }
  }
}
