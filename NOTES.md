# Notes

## Open questions
- SPEC.md doesn't say whether a running task may take a lock that is on its way to a sleeper. Here it may not: a release hands the lock straight to one waiter.
- SPEC.md doesn't say whether tasks move between cores. In the simulator each stays on the core that it's given.

## Rules that must always hold
1. Two tasks never hold the same lock at once.
2. A spinner stops by its next step once the owner is taken off its core.
3. A waiter spins only if recent hold times make that cheaper than a sleep.
4. No waiter is overtaken more than the configured number of times. Within that limit, the lock goes to a waiter in the same cluster if there is one, unless that waiter is off its core and the oldest one is running.
5. A waiter that times out leaves the order of the others exactly as it was.
6. Nobody is left waiting for a lock that is free, or asleep with a lock that was handed to it.
7. Every cycle of every core is counted once, and against the lock that caused it.
