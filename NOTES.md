# Notes

## Rules that must always hold
1. Two tasks never hold the same lock at once. A task that has been told to enter, or that its timeout came too late, keeps the lock until it releases it.
2. Nobody is left waiting for a lock that is free, or asleep with a lock that was handed to it.
3. Nobody spins unless the owner is running, and the holds that it expects add up to less than a sleep. So a spinner stops by its next step once the owner is taken off its core, unless the owner is back by then.
4. No waiter is overtaken more than the configured number of times in one wait, counting handoffs and takeovers together, however often it has been the heir, and whoever is named as a favorite.
5. When a task times out, takes over or is handed the lock as a favorite, no other waiter is lost, and the others keep their order exactly.
6. A release that names no waiter of its lock does exactly what one that names nobody does.
7. At most two sleepers are woken early from one release to the next.
8. No sleeper is woken early while one in front of it, filed under the same cluster, is still a sleeper.
9. A far waiter that has spun out isn't woken early while the overtakes left would alone take as long as a sleep.
10. Every cycle of every core is counted once, and against the lock that caused it.
11. A simulation gives the same report with and without events.

## Other rules
The queue and the heir:
- The oldest waiter in the releaser's cluster isn't preferred if it's off its core and the oldest waiter of all is running. If takeovers are allowed, it isn't preferred whenever it's off its core. The heir is then the oldest of all.
- An heir is the owner, and not a waiter.
- A task may move between cores. A waiter stays filed under the cluster where it began to wait.

The forecast:
- A waiter's *arrival count* is one for the present hold, and one more for each waiter that it found in the queue. That goes down by one at each handoff, and when the first waiter times out. It's never less than one, or more than the queue's length.
- Its *cluster count* is the same, kept among the waiters filed under its cluster. It goes down by one whenever the oldest of them leaves, by a handoff or a timeout. It's never less than one, or more than their number.
- A count that was only held down by the number of waiters may rise when anyone joins the queue, or an heir goes back into it.
- The *overtakes left* are the limit, less the times that the oldest waiter of all has been overtaken.
- A waiter is *near* if it's filed under the cluster that the owner's record gives now, and otherwise *far*.
- A waiter has *spun out* once it's told to sleep when its spell of spinning has lasted two sleeps or more. That lasts until its wait ends.
- A near waiter whose cluster count is no more than the overtakes left expects as many holds as its cluster count. Any other expects the larger of its two counts, and a far one that has spun out adds the overtakes left.

Spinning, sleeping and waking:
- The first hold sets the average, and each later one moves it an eighth of the way, rounded down but by at least a cycle. A hold counts for at most two sleeps. Until one has ended, waiters assume that holds are brief.
- A hold is timed from when its owner is told to enter, which for a taker is at the takeover. It includes moving the data and any time off the core, but not the time to wake the heir.
- There are two cutoffs, whatever the average says. A waiter sleeps if the current hold has lasted as long as a sleep, or if it began its present spell of spinning two sleeps ago.
- A *sleeper* is a waiter that was last told to sleep, and hasn't been named for waking since.
- After a release, sleepers are woken early, one at a time, and keep their places in the queue. The next is the near one that's first in the queue, if it would now spin. Failing that, it's the first sleeper of all in the queue, if it would now spin, and failing that, nobody.
- Until the owner has been told to enter, "would now spin" is judged as if it were on its core. That's for waking alone, and not for a task that asks or polls.

Takeovers:
- A running task that asks or polls takes the lock over, and is told to enter, exactly when takeovers are allowed and the heir was the oldest waiter of all when it was handed the lock, wasn't that release's favorite, is off its core now, has been overtaken fewer times than the limit, and hasn't been told to enter or that its timeout came too late.
- The heir's wait goes on, and it may time out like any waiter. It keeps its overtakes, the cluster that it's filed under, and whether it has spun out. Any spell of spinning is over, and it isn't a sleeper until it polls and is told to sleep.
- The heir, and every waiter that asked before the taker, has been overtaken once more.
- The heir's two counts are both one. Other arrival counts don't change, and the other cluster counts in the heir's cluster go up by one. Then, if the taker is the oldest waiter in its own cluster, with the heir back, the counts there go down by one.
- A takeover wakes nobody, and doesn't start the count of early wakes again.
- The heir to a lock that allows takeovers may not ask for another before it's told to enter, even if it can't be taken over from, and whatever the other lock allows.

The simulator:
- A task stays on the core that it's given.
- A task counts as running from the start of its switch in to the start of its switch out.
- A switch, a step of spinning and a move of data can't be interrupted, so they may overrun a time slice.
- A woken task waits its turn for its core, and doesn't preempt.
- A lock pays for both switches of a waiter that sleeps. It doesn't pay for those of a preempted owner or spinner.
- Only a lock's protected lines cost anything to move. Its first owner gets them for nothing.
- A task whose request completes a deadlock sleeps, whatever the mutex says. The other tasks run on, and the failure names all that are left waiting, including any whose timeouts are too long to count.
- A waiter leaves the queue on the cycle of its deadline, which comes before any release or takeover on that cycle. With a timeout of 0, it neither spins nor sleeps, but it may take over.
- A run can count the cycles whose sum over all cores fits in an Int. A timeout is too long to count if it ends later than that, and work or a pause that ends that late fails the run.
- A takeover is neither a near handoff nor a far one. It's an event of the taker's that names the lock and the heir, just before the taker enters.
- A lock has no favorite by default. If its favorite isn't one of the tasks, the run fails with that number, even if no script takes the lock.
