# Notes

## Open questions about the spec
- **Is a silent participant dead?** The spec lets a process be paused for any time, so only one
  that has *ended* counts as dead. One that hangs, or is never launched, is waited for, and the
  others say whom they are waiting for. There is no timeout.
- **May the shared folder span machines?** We assume one Linux machine and a local file system.
  Deaths are seen through `flock`, and progress through `inotify`.
- **How do the wrappers know that everyone has arrived?** The folder is created with a list of the
  participants' names. Each wrapper declares its own delays when it joins.

## Rules that must always hold
1. No controller receives a message from its simulated past.
2. Every message that arrives before the run's end is delivered once, at exactly its time stamp.
3. Deterministic controllers give the same trace however their processes are paused or scheduled.
4. A loop with no delay is refused before any controller starts. Any other network never deadlocks.
5. A dead participant stops the run with its name. A paused one is never taken for dead.
6. A controller that acts sooner than it declared stops the run, and its message reaches nobody.
7. Waiting is blamed on the controller that could have moved, not on one that was waiting too.
