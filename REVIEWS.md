# Reviews

## 2027-01-08, at 3217fe3
One bug, in the simulator's speed. No wrong answer, lost waiter or panic was found.

### What was tried
- 90,000 new random workloads, on up to 35 cores, that mix favorites, takeovers, timeouts, pauses, nested locks, many ties, free switches and one-cycle time slices. Each gave the same report with and without events, counted every cycle once and kept the limit on overtakes. None was wrongly called a deadlock.
- A long run of the comparison with the plain simulator.
- README.md's two programs, from another project, and its figures for takeovers.
- An empty workload, unknown favorites, deadlocks with favorites and takeovers, and a million tasks on one lock, which took under a second.
- The same loads with one setting changed, comparing answers and times.

### Bugs
**1. One timeout, or a favorite, can make a simulation without events a thousand times slower.**

```stet
Workload {
  locks: [Lock { name: "a", sleep_cost: 750_000_000_000 }],
  scripts: [
    Script { core: 0, steps: [:hold("a", [:work(500_000_000_000)])] },
    Script { core: 1, steps: [:work(100), :hold("a", [:work(500_000_000_000)])] },
    Script { core: 3, steps: [:work(300), :hold("a", [:work(100)])] },
    Script { core: 2, steps: [:work(200), :hold_within("a", 1000, [:work(100)])] },
  ],
}
```
- **The right answer:** a report within seconds. README.md says that "a long spin costs it about one step for each time slice", which is "some seconds for 10¹² cycles on eight cores". This run is 10¹² cycles, and without the last script, which gives up after 1,000 cycles, it takes 0.7 s.
- **What it did:** `simulator.run` was still going when it was stopped after eight minutes. With holds of 10⁹ and a `sleep_cost` of 1.5 × 10⁹, it takes 1.6 s with the last script and 1.6 ms without, for the same elapsed cycles.
- **With a favorite and no timeout:** on the default machine, task n is on core n, and each of the eight works for 2,000 and holds for 10⁸, 1,000 times, with a `sleep_cost` of 3.5 × 10⁸. That takes 1.5 s, and 38 s with `favorite: 5`, though it spins less. With holds of 10⁶ and a `sleep_cost` of 3.5 × 10⁶, it's 16 ms and 375 ms.

It was only seen with long holds, and a `sleep_cost` of a few such holds.

### For the owner to decide
These follow the rules as they're written, but could hurt a user. In 1 to 3, the tasks are dealt out over the cores and share one lock. Each works for 2,000 cycles and then holds, 300 times, and task 5 is the favorite. Other settings are the defaults.

1. **A favorite's own longest wait can grow.** With 64 tasks on 8 clusters of 8, and holds of 100, it goes from 7,770 cycles to 21,270. With 32 on 4 clusters of 8, it goes from 2,820 to 5,750. README.md only warns of the others' waits and the whole run.
2. **The limit on overtakes can take away most of a favorite's gain.** With those 64 tasks and holds of 20,000, its longest wait only goes from 1,701,330 to 1,227,550. With a limit of a million it's 21,500, but another task waits 361,855,520. This bears on the open question in NOTES.md.
3. **A favorite can double a run, and undo the gain from takeovers.** With 32 tasks on the default machine, holds of 100 and takeovers on, the run goes from 6,073,340 cycles to 12,930,060, while the favorite's longest wait only goes from 20,220 to 19,400. README.md warns of a longer run, but its example is 0.06% longer.
4. **The two mistakes that README.md says aren't caught give the lock to the wrong task, without warning.** With two mutexes that both have id 0, a release of one that names a waiter of the other makes that task the heir, and its own waiter is no longer counted. If the table is closed up while task 2 waits, the release returns id 2, which is now a task that never asked.
5. **Three timeouts are enough for the first waiter to sleep while a later one spins.** In one cluster, with an average hold of 1,000 and a sleep of 3,000, tasks 1 to 4 ask, and 3, 2 and 1 time out in that order. Tasks 5 and 6 then ask. Task 4, which is next, polls and is told to sleep, while task 5 spins. README.md says that this takes "many".

## 2027-01-08, second review, at 7ba7a6b
Two bugs, in both of which one long hold slows the lock for good. No wrong count, lost waiter or panic on realistic input was found. The code hasn't changed since the review above, so its bug is still open.

### What was tried
All of it was from another project that imports the package, or in a scratch copy.
- About 2,500 loads on 2 to 256 cores, each with and without one long hold. Half were also compared with always spinning and always sleeping, and 660 with a limit of 0.
- A small kernel of my own that follows README.md, and in which waking a task takes time.
- 4,000 random workloads with long holds and no timeouts or favorites, timed with and without takeovers.
- 65,536 dining philosophers, with and without a deadlock, and 65,536 nested holds. Each took under a second. A million nested holds overflow the stack, which no real script would have.
- Reports with no locks, and with names that are empty, wide or hold control characters.
- The demo, and the benchmark before and after favorites, which takes about as long.

### Bugs
Neither breaks an exact rule in NOTES.md. They go against SPEC.md's "a lock that stays cheap for brief holds", and the project's own test that "one stalled owner doesn't leave the lock in a convoy of sleepers".

**1. On 64 cores, one hold of 5,000 cycles makes the rest of the run five times slower.**

```stet
round: List<Step> = [:work(3000), :hold("a", [:work(100)])]
var scripts = List.filled_by(64, core => Script { core, steps: [:repeat(1000, round)] })
scripts[0].steps = [:repeat(20, round), :hold("a", [:work(5000)]), :repeat(980, round)]
report = simulator.run(Workload {
  machine: Machine { clusters: 2, cores_per_cluster: 32 },
  locks: [Lock { name: "a" }],
  scripts,
})
```
- **The right answer:** about 9 million cycles, since the run takes 8,981,470 without the third line, and every later hold is as brief as before. README.md says, of its sample workloads, that "the lock recovers from a stalled owner", and doesn't warn that it may not.
- **What it did:** 46,296,270 cycles. The sleeps go from 43,323 to 105,772, for 64,001 holds.
- **It never recovers.** With `:pause(20_000)` in that hold and 100,000 rounds, the run takes 4,686,112,770 cycles, against 897,671,470.
- **It isn't a matter of exact timing.** It happens with the long hold after 1, 5, 21, 50, 100 or 200 rounds, though not after 0, and with takeovers on. The plain simulator gives the same answer on 100 rounds. With a limit of 0 or 1,000, the pause costs 3% or less.
- **Other machines do it too.** With that pause, the run is 2.1 times as long on 2 clusters of 16 (work 3,000, holds 200), and 4.2 times on 16 of 16 (work 10,000, holds 300). I didn't see it on 16 cores or fewer, or with the tasks' starts staggered.

**2. In a kernel whose wakes aren't instant, one long hold makes every later one cost a sleep, even on eight cores.**

The kernel has eight tasks with a core each, in two clusters of four, and `Policy { sleep_cost: 3000, max_overtakes: 16 }`. A switch takes 1,500 cycles, a spinner polls every 20, and moving data is free. Each task works for 2,000 and holds for 100, 1,000 times, and the lock's hundredth hold is 20,000 longer. After each `unlock`, it wakes the heir and calls `next_to_wake` until that returns none. An idle core starts to switch a task in 50 cycles after the wake, as it might after an interrupt, and sets `is_running` then, as task.stet says to.
- **The right answer:** about 2.1 million cycles. With instant wakes, it takes 2,123,500, with 7 sleeps. The comment on `next_to_wake` gives those calls as what stops one long hold from slowing the lock for good.
- **What it did:** 13,082,600 cycles. All 7,900 later holds took a sleep, and `next_to_wake` never named anyone. With 10,000 rounds, all 79,900 did.
- With a delay of 500, it takes 16,637,600 cycles, against 2,100,700 without the long hold. It recovers with a delay of 20, or with takeovers on. The simulator has no setting for this delay, and the `wake` in README.md's example is instant.

### More on the first review's bug
**Takeovers alone can set it off,** with no timeout or favorite. Deal 16 tasks out over the default machine, with a `time_slice` of 5 × 10⁹. Each works for 2,000 and holds for 10⁹, 100 times, and the `sleep_cost` is 7.5 × 10⁹. `simulator.run` takes 1 ms without takeovers and 19 s with them, for about the same elapsed cycles.

### For the owner to decide
In 1 and 2, each core has one task, which works and then holds one lock, 1,000 times. Other settings are the defaults.

1. **The default limit can take five times as long as a limit of 0.** README.md's example is 9%. On 2 clusters of 32, with work of 5,000 and holds of 200, it's 78,997,900 cycles against 15,560,890. On the default machine, with work of 500 and holds of 300, it's 47% longer.
2. **The mutex can waste more than either always sleeping or always spinning.** On 16 clusters of 16, with work of 30,000 and holds of 20, each hold takes two sleeps. Spinning and switching come to 2,008 million cycles, against 768 million with a `sleep_cost` of 0, and 31 million with the largest.
3. **A timeout of `Int.max_value()` hides a deadlock.** If two tasks deadlock, and a third waits for one of their locks with that timeout, the run fails with "the run takes too many cycles to count". With a timeout of 10¹⁵, it names the two tasks.
4. **Long work is only skipped if it's one step.** On each of eight cores, `:work(10¹²)` takes 1.6 s in all, but a `repeat` of 10⁹ steps of 1,000 takes 43 s. README.md says "some seconds" for that much work.
