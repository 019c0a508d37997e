type Few = u32 where it < 7

test "the earliest step is the first minimum of a plain list" (last: Few, changes: [(Few, Few?)]) {
  var timeline = Timeline.new(Int(last) + 1), times = List<Int?>.filled(Int(last) + 1, none)
  expect timeline.earliest() == no_step
  for (pick, time) in changes {
    core = pick % (last + 1)
    if time is some(at) { timeline.set(core, at) } else { timeline.cancel(core) }
    times[core] = time.map(at => Int(at))

    stamp = timeline.earliest()
    if times.filter_map(at => at).min() is some(first) {
      expect timeline.time_of(stamp) == first and Int(timeline.core_of(stamp)) == times.find(first)
    } else {
      expect stamp == no_step
    }
  }
}

test "a stamp has room for any time up to the horizon" {
  cores = each(1, 2, 3, 65, 255, 256, 257)
  (timeline, horizon) = (Timeline.new(cores), (Int.max_value() - 1) / cores)
  stamp = timeline.stamp(horizon, CoreId(cores - 1))
  expect stamp < no_step
  expect timeline.time_of(stamp) == horizon and timeline.core_of(stamp) == cores - 1
}
