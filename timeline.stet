// Keeps the time at which each core's step ends, and finds the one that ends first.

import ./spinsleep { Cycles }

internal type CoreId = u32

// A time and a core in one number, so that one comparison says which of two steps goes first. The
// time is in the high bits, and the horizon keeps it from overflowing.
internal type Stamp = u64

// It's later than any step.
internal const no_step: Stamp = u64.max_value()

// A tournament tree. Its second half has the cores, and node n has the earlier of 2n and 2n + 1.
internal type Timeline {
  nodes: List<Stamp>,
  core_bits: Int where 0 <= it <= 32,
  // The number of cores, rounded up to a power of two.
  leaves: Int where 1 <= it <= 1 << 32,
}

internal fn Timeline.new(cores: Size) -> Timeline {
  core_bits = u64(cores - 1).bit_width()
  leaves = 1 << core_bits
  Timeline { nodes: List.filled(2 * leaves, no_step), core_bits, leaves }
}

internal inline fn Timeline.stamp(self, at: Cycles, core: CoreId) -> Stamp {
  (u64(at) * u64(@leaves)) | u64(core)
}

internal inline fn Timeline.time_of(self, stamp: Stamp) -> Cycles { Int(stamp >> @core_bits) }

internal inline fn Timeline.core_of(self, stamp: Stamp) -> CoreId {
  CoreId(stamp & u64(@leaves - 1))
}

internal inline fn Timeline.earliest(self) -> Stamp { @nodes[1] }

internal inline fn Timeline.set(edit self, core: CoreId, at: Cycles) {
  @put(core, @stamp(at, core))
}

internal inline fn Timeline.cancel(edit self, core: CoreId) { @put(core, no_step) }

inline fn Timeline.put(edit self, core: CoreId, stamp: Stamp) {
  // The winner is carried up, so that no level has to wait to read what the last one stored.
  edit nodes = @nodes[..]
  var node = @leaves + core, winner = stamp
  nodes[node] = winner
  while node > 1 {
    winner = min(winner, nodes[node ^ 1])
    node >>= 1
    nodes[node] = winner
  }
}
