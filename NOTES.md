# Notes

## Open questions about the spec
There are none.

## Rules that must always hold
README.md's limits give the exceptions. For rules 2 and 4, that's a plan.json that's overwritten in
place. For rule 5 it's a crash behind a pipe, and for rule 14 some kinds of damage to two journals.

1. No controller receives a message from its simulated past.
2. Every message that arrives before the run's end is delivered once, at exactly its time stamp.
3. Deterministic controllers give the same trace however their processes are paused or scheduled.
4. A loop with no delay is refused before any controller starts. Any other network never deadlocks.
5. A participant that's dead, or can never reply, stops the run with its name. One that's only paused
   never does.
6. A controller that acts sooner than it declared stops the run, and its message reaches nobody.
7. The report names a controller that kept the others waiting, whether or not anyone listens to it,
   and never one that was only waiting itself. Each moment of a wait goes to the controller that was
   working then, on the chain of waits that leads to the last to finish. The blame adds up to the
   time waited.
8. Once every wrapper of a complete run has exited, trace.txt and report.txt are exactly what
   `instep trace` and `instep report` print. When a run's wrappers exit with 0, those files are that
   run's own. This is about one build: `instep report` always works from the journals.
9. A replay gives a controller exactly the steps that its run gave it or would have given it next,
   never one that could lack a message.
10. A replay says "as recorded" only if every reply agreed, and otherwise names the first step that
    didn't, however the processes are paused.
11. A replay changes nothing in the folder, and has no effect on a run that's still going.
12. Ending a run loses no step or message up to and including that time, and no step comes after it.
13. Only a controller that was run with `--may-end` can end a run.
14. No trace, report or replay passes off a finished member's record as whole when steps that it needs
    are missing.

## Other rules that a user would notice
### Names and times
- A name is letters (including umlauts), digits, `-` and `_`, and begins with a letter. `new`
  refuses one of over 200 bytes in UTF-8, and creates nothing.
- A time is at most 10^18 microseconds. A delay that's finer than a microsecond is refused, and not
  rounded.
- A controller may send to itself, if it declares a delay above 0 for that.
- A controller gets at most one step for each time.
- Steps at the same time are traced in the order given to `new`, except that a controller comes
  after any that has a link to it with no delay.

### The folder
- Each name can join once, so a member can't be restarted, and `new` refuses a folder that isn't
  empty. A name whose journal is gone is refused with `cell has been used` if it has a done mark or
  the `receipt` has it as joined, and nothing in the folder changes. One that joins a stopped run for
  the first time is told why it stopped.
- Removing or emptying the folder, or putting another file in plan.json's place, stops the run with
  `cell was removed or emptied`, and its wrappers add nothing to a later one.
- Moving the folder stops a wrapper that waits, with `cell was moved or removed`. One that has
  finished also stops the run if a folder above is moved, and its path no longer leads to the run.
- When a run ends, complete or stopped, the first wrapper to leave replaces any trace.txt and
  report.txt, and the file `receipt` tells the others so. After a stop, the commands may show a few
  more steps, which the others took before they noticed.
- The trace of a run that isn't complete ends with `stopped: REASON` or `unfinished`. How far each
  controller had got by then does depend on scheduling, but each message that it shows as received
  is shown as sent.

### Waiting
- There's no timeout, except for a closed output. A member that hangs or was never launched is waited
  for, and so is one whose wrapper was refused, since that hasn't joined. After 5 s of waiting for a
  joiner, a step or its own controller, a wrapper says so once on standard error.
- A launch that's held up for over 30 s is killed and repeated. So a controller's program may be
  started more than once, but only the last start is given any input.
- A controller under `--may-end` holds the others back even if it never answers `end`, and that wait
  counts in the report. But a member that no wake or message can give another step finishes without
  waiting to learn when the run ends.
- A finished member's wrapper notices within 20 ms that the run is complete, and within 0.1 s that
  it's been stopped.

### The blame
- For a wait for a step, the last to finish is the last to take the steps that the waiter needs, or
  the one that's awaited while that wait isn't over. For the wait at the end, it's any that has yet
  to finish while the run isn't complete. Its chain is followed from when it was last heard from, and
  the time after that goes to those that are known to have been working then.
- In a complete run, the wait at the end lasts until the last has finished, even if the waiter's own
  wrapper was paused or killed meanwhile. For that wait, a member is working whenever it isn't
  waiting for another's step. That includes its controller's start and exit, and a pause of its
  wrapper once it could have moved. Until the run is complete, one that's been silent for 0.5 s counts
  as working only if no other is seen to be.
- The report's closing sentence leaves out a wait of half a millisecond or less.

### Stops
- A controller stops the run if it exits with anything but 0, writes a line outside the protocol, or
  writes anything after its last step, with or without an LF. An early exit with 0 or a closed output
  only does so once another reply is needed.
- The reason for a stray line quotes at most 80 bytes of it, in whole letters, and doesn't list `end`
  among the lines that are allowed.
- A wrapper that's killed or interrupted counts as dead, unless it had reached the end. Its
  controller, and whatever that started, is killed with it, unless the helper process gets SIGKILL.
- The first reason that's given for a stop is the one that everyone reports. The other controllers
  get SIGTERM, and SIGKILL 2 s later, except for one with a long unread prompt.
- A journal that no wrapper would have written stops the run when a wrapper reads that part of it,
  and if its lines can't be read at all, there's no trace or report. If a finished member loses a step
  before the results are saved, none are saved. The run is stopped at once if that journal is
  removed, or when a wrapper needs the step, and otherwise goes on to its end.

### Replaying NAME
- The record is checked before the program is started, and only as far as `--until`. It's damaged if
  NAME's own journal can't be read, if NAME has a done mark and its journal lacks a step, or if the
  journals contradict each other in what could have reached NAME. So it is with a step after the
  run's end, or an `end` from a controller without `--may-end`. Another journal that's missing or
  can't be read only counts if NAME may have an unanswered or lost step, and the unreadable part
  could have reached NAME by that step, along any chain of links.
- A controller under `--may-end` can reach everyone a microsecond later. Another member's `end` only
  counts if the record that leads up to it can be read.
- In a copy that was made during a run, a journal may have steps whose causes are missing from the
  others. NAME's are all replayed, but no such step helps to settle an unanswered one.
- All that a controller wrote counts before its exit does. So one that replies and then crashes fails
  in the next step, or at the end. A program that can't be started fails in step 1.
- After a difference or a failure, the controller is ended as at a stop. After an unanswered step,
  its input ends as after any last step. A replay says nothing while it waits.
- A replay's memory doesn't grow with the record's length. It does hold a step's two replies at once,
  so one huge reply can take more than it took in that member's wrapper.
