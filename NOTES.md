# Notes

## Rules that must always hold
1. Two tasks never hold the same lock at once. A task that has been told to enter, or that its timeout came too late, keeps the lock until it releases it.
2. Nobody is left waiting for a lock that is free, or asleep with a lock that was handed to it.
3. Nobody spins unless the owner is running, and the holds that it expects add up to less than a sleep. So a spinner stops by its next step once the owner is taken off its core, unless the owner is back by then.
4. No waiter is overtaken more than the configured number of times in one wait, counting handoffs and takeovers together, however often it has been the heir, and whoever is named as a favorite.
5. When a task times out, takes over or is handed the lock as a favorite, no other waiter is lost, and the others keep their order exactly.
6. A release that names no waiter of its lock does exactly what one that names nobody does.
7. At most two sleepers are woken early from one release to the next.
8. No sleeper is woken early while one in front of it, filed under the same cluster, is still a sleeper.
9. A far waiter that has spun out isn't woken early while the overtakes left would alone take as long as a sleep.
10. Every cycle of every core is counted once, and against the lock that caused it.
11. A simulation gives the same report with and without events.

## Other rules
The mutex:
- A waiter is overtaken when the lock goes to a task that asked for it later.
- The oldest waiter in the releaser's cluster isn't preferred if it's off its core and the oldest waiter of all is running.
- A lock that has been handed over belongs to its heir, which is then the owner and not a waiter. Unless takeovers are allowed, a running task can't take it, even while the heir is asleep.
- A task may move between cores. A waiter stays filed under the cluster where it began to wait.
- A waiter's *arrival count* is one for the present hold, and one more for each waiter that it found in the queue. That goes down by one at each handoff, and when the first waiter times out. It's never less than one, or more than the queue's length.
- Its *cluster count* is the same, kept among the waiters filed under its cluster. It goes down by one whenever the oldest of them leaves, by a handoff or a timeout. It's never less than one, or more than their number.
- The *overtakes left* are the limit, less the times that the oldest waiter of all has been overtaken.
- A waiter is *near* if it's filed under the cluster that the owner's record gives now, and otherwise *far*.
- A waiter has *spun out* once it's told to sleep when its spell of spinning has lasted two sleeps or more. That lasts until its wait ends.
- A near waiter whose cluster count is no more than the overtakes left expects as many holds as its cluster count. Any other expects the larger of its two counts, and a far one that has spun out adds the overtakes left.
- The first hold sets the average, and each later one moves it an eighth of the way, rounded down but by at least a cycle. A hold counts for at most two sleeps. Until one has ended, waiters assume that holds are brief.
- A hold is timed from when its owner is told to enter. It includes moving the data and any time off the core, but not the time to wake the heir.
- There are two cutoffs, whatever the average says. A waiter sleeps if the current hold has lasted as long as a sleep, or if it began its present spell of spinning two sleeps ago.
- A *sleeper* is a waiter that was last told to sleep, and hasn't been named for waking since.
- After a release, sleepers are woken early, one at a time. The next is the near one that's first in the queue, if it would now spin. Failing that, it's the first sleeper of all in the queue, if it would now spin, and failing that, nobody. They keep their places in the queue.
- Until the owner has been told to enter, "would now spin" is judged as if it were on its core. That's for waking alone, and not for a task that asks or polls.
- The heir isn't one of the two that may be woken early, and a takeover doesn't start the count again.

A mutex that allows takeovers, which is off by default:
- A release never prefers a waiter that's off its core, unless that's its favorite. If the oldest waiter in the releaser's cluster isn't running, the heir is the oldest of all.
- A running task that asks or polls takes the lock over, and is told to enter, exactly when the heir was the oldest waiter of all when it was handed the lock, wasn't that release's favorite, is off its core now, has been overtaken fewer times than the limit, and hasn't been told to enter or that its timeout came too late.
- The heir goes back to the front of the queue, and its wait goes on. It keeps its overtakes, the cluster that it's filed under, and whether it has spun out. Any spell of spinning is over, and it isn't a sleeper until it polls and is told to sleep.
- The heir, and every waiter that asked before the taker, has been overtaken once more.
- The heir's two counts are both one. Other arrival counts don't change, and the other cluster counts in the heir's cluster go up by one. Then, if the taker is the oldest waiter in its own cluster, with the heir back, the counts there go down as usual. A count that was only held down by the number of waiters may rise as the heir comes back, as it may when anyone joins.
- The taker's hold is timed from the takeover. A takeover wakes nobody.
- An heir that asks for another lock before it's told to enter has made a call out of turn. That goes for an heir that can't be taken over from too, and whatever the other lock allows.
- A deadline stands until the task is told to enter. If it comes while the task is the heir, it's too late, and the lock stays that task's. If it comes after a takeover, the task times out like any waiter.

A release that names a favorite:
- If the favorite is waiting for this lock, it's the heir, whichever cluster it's in, running or not, and with takeovers on or off. The one exception is when a waiter in front of it has been overtaken as many times as the limit. Then the heir is the oldest of all.
- The name lasts for that one release, even if the limit held the favorite back.
- Nobody takes over from a favorite that has been handed the lock, even if it was the oldest waiter.

The simulator:
- A task stays on the core that it's given.
- A task counts as running from the start of its switch in to the start of its switch out.
- A switch, a step of spinning and a move of data can't be interrupted, so they may overrun a time slice.
- A woken task waits its turn for its core, and doesn't preempt.
- A lock pays for both switches of a waiter that sleeps. It doesn't pay for those of a preempted owner or spinner.
- Only a lock's protected lines cost anything to move. Its first owner gets them for nothing.
- A task whose request completes a deadlock sleeps, whatever the mutex says. The other tasks run on, and the failure names all that are left waiting.
- A waiter leaves the queue on the cycle of its deadline, and a release on that same cycle is too late. With a timeout of 0, it neither spins nor sleeps, but it may take over.
- A timeout that ends later than the run can count is the same as no timeout, so its task may be one of the deadlocked. Work or a pause that ends that late fails the run. A run can count the cycles whose sum over all cores fits in an Int.
- A deadline comes before a takeover on the same cycle.
- A release counts as a near or far handoff even if it's taken over, and a takeover is neither. A takeover is an event of the taker's that names the lock and the heir, just before the taker enters.
- A lock may have a favorite, and by default has none. Every release of that lock names it. If the workload has no such task, the run fails with the favorite's number, even if no script takes that lock.
- A lock's longest wait is the most cycles from a request until its task was told to enter or timed out. It's 0 if nobody waited.
