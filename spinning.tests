test average_with {
  none, 100, 1000       => 100
  100, 900, 1000        => 200
  900, 100, 1000        => 800
  100, 101, 1000        => 101
  100, 100, 1000        => 100
  100, 93, 1000         => 99
  none, 1_000_000, 1000 => 2000
  400, 1_000_000, 1000  => 600
  none, 50, 0           => 0
}

// How many holds of this length it takes to move the average to the other side of 1000 cycles.
fn holds_to_adapt(start: Cycles, hold: Cycles) -> Int {
  var typical = average_with(none, start, 1000), holds = 0
  while (typical < 1000) == (start < 1000) {
    typical = average_with(typical, hold, 1000)
    holds += 1
  }

  holds
}

test holds_to_adapt {
  100, 50_000 => 5
  50_000, 100 => 6
}

const promising = Outlook {
  owner_is_running: true,
  typical_hold: 250,
  expected_holds: 1,
  held_for: 0,
  spun_for: 0,
}

test should_spin {
  promising, 1000                                        => true
  promising, 250                                         => false
  Outlook { ..promising, owner_is_running: false }, 1000 => false
  Outlook { ..promising, expected_holds: 3 }, 1000       => true
  Outlook { ..promising, expected_holds: 4 }, 1000       => false
  Outlook { ..promising, held_for: 999, spun_for: 1999 }, 1000 => true
  Outlook { ..promising, held_for: 1000 }, 1000          => false
  Outlook { ..promising, spun_for: 2000 }, 1000          => false
  Outlook { ..promising, typical_hold: 0 }, 0            => false
  Outlook { ..promising, typical_hold: Int.max_value(), expected_holds: 10 }, 1000 => false
}

test time_to_cutoff {
  0, 0, 1000            => 1000
  300, 1200, 1000       => 700
  300, 1900, 1000       => 100
  0, 0, Int.max_value() => Int.max_value()
}
