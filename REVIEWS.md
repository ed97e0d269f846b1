# Reviews

## 2027-01-08, at 2fd8808 (after `end` and `--may-end`)
Two bugs, both of which need a journal that's cut short or missing. I found none in scheduling, in
ending a run, or in replaying an undamaged folder.

### What I tried
- About 1,500 random networks of real processes, paused at random, against my own simulator with one
  clock. They had zero delays, self-links, ties, several enders, and messages that look like protocol
  lines, and 600 were ended by `end`. Every trace matched. Each was run again with a crash planned at
  a random step, and every member of both runs was replayed, with and without `--until`.
- Blame under `--may-end`, with a slow ender, sender or bystander, and with 20,000 tiny waits.
- Rings of 32 and 150 (at most 8 s), 300,000 steps, 300,000 arrival times, and an `end` at 10^18.
- Folders reached through links and `..`, or moved at the end. Latin-1 paths and arguments, odd
  durations, closed standard streams, a full output, seven signals, `nohup` and leftover children.
- Journals that were cut, removed or replaced, during a run and after it.

### Bugs
Below, `cell` is the demo's complete run, and each case starts from a fresh `cp -r cell copy`. This
cuts a journal before one of its steps:

    cut() { awk -v t="time $2" '$0 == t { exit } 1' cell/$1.journal > copy/$1.journal; }

**1. A trace that lacks steps is given as a complete run's, with no warning.**
- Input: `cut conveyor 2140000`, and then `instep trace copy` and `instep report copy`.
- Right answer: say that conveyor.journal is damaged, as `instep replay` does for this very folder,
  or at least don't pass the trace off as whole. Its last line is all that tells a reader that steps
  are missing, and NOTES.md has even an incomplete trace show each received message as sent.
- What it did: the trace exits with 0, and has 40 of the 56 lines and no closing line. The lift
  receives five boxes, of which one was sent. The report says `The run is complete.`, and has the
  conveyor `finished` after 2 steps, not 10.
- A copy that's begun during a run and finished after it does the same. So does `rm copy/lift.journal`,
  after which the complete run's lift is `absent`.
- It reaches a live run's saved results too. After `instep new z --until 20ms belt mon`, a quick belt
  sends to `mon` every 1 ms, and `mon` takes 0.1 s a step. Remove z/belt.journal after 1 s, when the
  belt has finished. Both wrappers exit with 0, and trace.txt has 20 messages received and none of the
  belt's lines. Cutting that journal at the same point does give exit code 1 and `is damaged`.

**2. A second damaged journal turns a refused replay into "as recorded".**
- Input: edited.py is the demo's conveyor with `min(boxes, 2)` in its message. Against `cell`, it
  `differs in step 6`. Run `cut conveyor 2140000; cut lift 2120000`, and then
  `instep replay copy conveyor -- python3 edited.py`.
- Right answer: a refusal, with exit code 2. NOTES.md says that a replay is refused "if NAME is
  marked as done and its journal lacks a step", and it is when only the conveyor's journal is cut.
- What it did: it printed `conveyor replied as recorded in 2 steps` and exited with 0, so a script
  would pass the changed controller.
- Likewise after `cut conveyor 2940000; rm copy/gripper.journal`, with `3 steps`. There the conveyor's
  last recorded reply is `wake 2940000`, and the lift's journal goes on to 9.88 s.

### For the owner to decide
- A controller that answers `end` and then doesn't exit leaves the run unfinished until it's killed,
  with one reminder after 5 s. That follows from having no timeout, but it would hang an unattended test.
- With no `--until`, a run goes on for ever if its only `--may-end` controller has gone idle for good
  while another keeps waking. Nothing is said, and that one's journal grew by 3 MB a second.
- A controller can't use the terminal. Reading /dev/tty, as a password prompt does, stops the run with
  `a's controller tried to use the terminal`. So does writing to standard error under `stty tostop`.
  Neither README.md nor NOTES.md says so.
- Replacing a working member's journal with a copy of itself stops the run, but the reason names a
  file that the user never saw: `belt's wrapper failed: c4/.draft-184623931173192390: no such file or
  folder`.
