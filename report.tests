test "each number is printed under its own heading" {
  lock = LockReport {
    name: "inode",
    spin_cycles: 1_000_000_000,
    switch_cycles: 2,
    move_cycles: 3,
    acquisitions: 4,
    near_handoffs: 5,
    far_handoffs: 6,
    sleeps: 7,
    timeouts: 8,
    most_overtaken: 9,
    takeovers: 14,
    longest_wait: 15_000,
  }

  report = Report {
    locks: [lock],
    elapsed: 1000,
    work_cycles: 11,
    scheduling_cycles: 12,
    idle_cycles: 13,
  }

  expect "{report}" == """
    lock        spinning  switching  moving  taken  near  far  sleeps  timeouts  overtaken  takeovers  longest wait
    inode  1,000,000,000          2       3      4     5    6       7         8          9         14        15,000
    1,000 cycles elapsed. Over all cores, 11 went on work, 12 on scheduling and 13 idle.
    """
}
