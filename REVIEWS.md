# Reviews

## 2027-01-08, at 3217fe3
One bug, in the simulator's speed. No wrong answer, lost waiter or panic was found.

### What was tried
- 90,000 new random workloads, on up to 35 cores, that mix favorites, takeovers, timeouts, pauses, nested locks, many ties, free switches and one-cycle time slices. Each gave the same report with and without events, counted every cycle once and kept the limit on overtakes. None was wrongly called a deadlock.
- A long run of the comparison with the plain simulator.
- README.md's two programs, from another project, and its figures for takeovers.
- An empty workload, unknown favorites, deadlocks with favorites and takeovers, and a million tasks on one lock, which took under a second.
- The same loads with one setting changed, comparing answers and times.

### Bugs
**1. One timeout, or a favorite, can make a simulation without events a thousand times slower.**

```stet
Workload {
  locks: [Lock { name: "a", sleep_cost: 750_000_000_000 }],
  scripts: [
    Script { core: 0, steps: [:hold("a", [:work(500_000_000_000)])] },
    Script { core: 1, steps: [:work(100), :hold("a", [:work(500_000_000_000)])] },
    Script { core: 3, steps: [:work(300), :hold("a", [:work(100)])] },
    Script { core: 2, steps: [:work(200), :hold_within("a", 1000, [:work(100)])] },
  ],
}
```
- **The right answer:** a report within seconds. README.md says that "a long spin costs it about one step for each time slice", which is "some seconds for 10¹² cycles on eight cores". This run is 10¹² cycles, and without the last script, which gives up after 1,000 cycles, it takes 0.7 s.
- **What it did:** `simulator.run` was still going when it was stopped after eight minutes. With holds of 10⁹ and a `sleep_cost` of 1.5 × 10⁹, it takes 1.6 s with the last script and 1.6 ms without, for the same elapsed cycles.
- **With a favorite and no timeout:** on the default machine, task n is on core n, and each of the eight works for 2,000 and holds for 10⁸, 1,000 times, with a `sleep_cost` of 3.5 × 10⁸. That takes 1.5 s, and 38 s with `favorite: 5`, though it spins less. With holds of 10⁶ and a `sleep_cost` of 3.5 × 10⁶, it's 16 ms and 375 ms.

It was only seen with long holds, and a `sleep_cost` of a few such holds.

### For the owner to decide
These follow the rules as they're written, but could hurt a user. In 1 to 3, the tasks are dealt out over the cores and share one lock. Each works for 2,000 cycles and then holds, 300 times, and task 5 is the favorite. Other settings are the defaults.

1. **A favorite's own longest wait can grow.** With 64 tasks on 8 clusters of 8, and holds of 100, it goes from 7,770 cycles to 21,270. With 32 on 4 clusters of 8, it goes from 2,820 to 5,750. README.md only warns of the others' waits and the whole run.
2. **The limit on overtakes can take away most of a favorite's gain.** With those 64 tasks and holds of 20,000, its longest wait only goes from 1,701,330 to 1,227,550. With a limit of a million it's 21,500, but another task waits 361,855,520. This bears on the open question in NOTES.md.
3. **A favorite can double a run, and undo the gain from takeovers.** With 32 tasks on the default machine, holds of 100 and takeovers on, the run goes from 6,073,340 cycles to 12,930,060, while the favorite's longest wait only goes from 20,220 to 19,400. README.md warns of a longer run, but its example is 0.06% longer.
4. **The two mistakes that README.md says aren't caught give the lock to the wrong task, without warning.** With two mutexes that both have id 0, a release of one that names a waiter of the other makes that task the heir, and its own waiter is no longer counted. If the table is closed up while task 2 waits, the release returns id 2, which is now a task that never asked.
5. **Three timeouts are enough for the first waiter to sleep while a later one spins.** In one cluster, with an average hold of 1,000 and a sleep of 3,000, tasks 1 to 4 ask, and 3, 2 and 1 time out in that order. Tasks 5 and 6 then ask. Task 4, which is next, polls and is told to sleep, while task 5 spins. README.md says that this takes "many".
