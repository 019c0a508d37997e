# Notes

## Open questions
None.

## Rules that must always hold
1. Two tasks never hold the same lock at once.
2. A spinner stops by its next step once the owner is taken off its core, unless the owner is back by then.
3. Nobody spins unless the owner is running, and the holds that it expects add up to less than a sleep.
4. No waiter is overtaken more than the configured number of times.
5. A waiter that times out leaves the order of the others exactly as it was.
6. Nobody is left waiting for a lock that is free, or asleep with a lock that was handed to it.
7. Every cycle of every core is counted once, and against the lock that caused it.
8. A far waiter that has spun out isn't woken early while the overtakes left would alone take as long as a sleep.
9. A simulation gives the same report with and without events.

## Other rules
The mutex:
- A waiter is overtaken when the lock goes to a task that asked for it later.
- The oldest waiter in the releaser's cluster isn't preferred if it's off its core and the oldest waiter of all is running.
- A lock that has been handed over belongs to its heir. A running task can't take it, even while the heir is asleep.
- A task may move between cores. A waiter stays filed under the cluster where it began to wait.
- A waiter's *arrival count* is one for the present hold, and one more for each waiter that it found in the queue. That goes down by one at each handoff, and when the first waiter times out. It's never less than one, or more than the queue's length.
- Its *cluster count* is the same, kept among the waiters filed under its cluster. It goes down by one whenever the oldest of them leaves, by a handoff or a timeout. It's never less than one, or more than their number.
- The *overtakes left* are the limit, less the times that the oldest waiter of all has been overtaken.
- A waiter is *near* if it's filed under the cluster that the owner's record gives now, and otherwise *far*.
- A waiter has *spun out* once it's told to sleep when its spell of spinning has lasted two sleeps or more. That lasts until its wait ends.
- A near waiter whose cluster count is no more than the overtakes left expects as many holds as its cluster count. Any other expects the larger of its two counts, and a far one that has spun out adds the overtakes left.
- A timeout from the middle of the queue shortens no forecast, beyond what's said above.
- The first hold sets the average, and each later one moves it an eighth of the way, rounded down but by at least a cycle. A hold counts for at most two sleeps. Until one has ended, waiters assume that holds are brief.
- A hold is timed from when its owner is told to enter. It includes moving the data and any time off the core, but not the time to wake the heir.
- There are two cutoffs, whatever the average says. A waiter sleeps if the current hold has lasted as long as a sleep, or if it began its present spell of spinning two sleeps ago.
- After a release, sleepers are woken early, one at a time. The next is the near one that has slept longest, if it would now spin. Failing that, it's the one of all that has slept longest, if it would now spin, and failing that, nobody. This holds at a limit of 0 too. They keep their places in the queue.

The simulator:
- A task stays on the core that it's given.
- A task counts as running from the start of its switch in to the start of its switch out.
- A switch, a step of spinning and a move of data can't be interrupted, so they may overrun a time slice.
- A woken task waits its turn for its core, and doesn't preempt.
- A lock pays for both switches of a waiter that sleeps. It doesn't pay for those of a preempted owner or spinner.
- Only a lock's protected lines cost anything to move. Its first owner gets them for nothing.
- A task whose request completes a deadlock sleeps, whatever the mutex says. The other tasks run on, and the failure names all that are left waiting.
- A waiter leaves the queue on the cycle of its deadline, and a release on that same cycle is too late. With a timeout of 0, it neither spins nor sleeps.
