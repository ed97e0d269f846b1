# Reviews

## 2027-01-08, at 2fd8808 (after `end` and `--may-end`)
Two bugs, both of which need a journal that's cut short or missing. I found none in scheduling, in
ending a run, or in replaying an undamaged folder.

### What I tried
- About 1,500 random networks of real processes, paused at random, against my own simulator with one
  clock. They had zero delays, self-links, ties, several enders, and messages that look like protocol
  lines, and 600 were ended by `end`. Every trace matched. Each was run again with a crash planned at
  a random step, and every member of both runs was replayed, with and without `--until`.
- Blame under `--may-end`, with a slow ender, sender or bystander, and with 20,000 tiny waits.
- Rings of 32 and 150 (at most 8 s), 300,000 steps, 300,000 arrival times, and an `end` at 10^18.
- Folders reached through links and `..`, or moved at the end. Latin-1 paths and arguments, odd
  durations, closed standard streams, a full output, seven signals, `nohup` and leftover children.
- Journals that were cut, removed or replaced, during a run and after it.

### Bugs
Below, `cell` is the demo's complete run, and each case starts from a fresh `cp -r cell copy`. This
cuts a journal before one of its steps:

    cut() { awk -v t="time $2" '$0 == t { exit } 1' cell/$1.journal > copy/$1.journal; }

**1. A trace that lacks steps is given as a complete run's, with no warning.**
- Input: `cut conveyor 2140000`, and then `instep trace copy` and `instep report copy`.
- Right answer: say that conveyor.journal is damaged, as `instep replay` does for this very folder,
  or at least don't pass the trace off as whole. Its last line is all that tells a reader that steps
  are missing, and NOTES.md has even an incomplete trace show each received message as sent.
- What it did: the trace exits with 0, and has 40 of the 56 lines and no closing line. The lift
  receives five boxes, of which one was sent. The report says `The run is complete.`, and has the
  conveyor `finished` after 2 steps, not 10.
- A copy that's begun during a run and finished after it does the same. So does `rm copy/lift.journal`,
  after which the complete run's lift is `absent`.
- It reaches a live run's saved results too. After `instep new z --until 20ms belt mon`, a quick belt
  sends to `mon` every 1 ms, and `mon` takes 0.1 s a step. Remove z/belt.journal after 1 s, when the
  belt has finished. Both wrappers exit with 0, and trace.txt has 20 messages received and none of the
  belt's lines. Cutting that journal at the same point does give exit code 1 and `is damaged`.

**2. A second damaged journal turns a refused replay into "as recorded".**
- Input: edited.py is the demo's conveyor with `min(boxes, 2)` in its message. Against `cell`, it
  `differs in step 6`. Run `cut conveyor 2140000; cut lift 2120000`, and then
  `instep replay copy conveyor -- python3 edited.py`.
- Right answer: a refusal, with exit code 2. NOTES.md says that a replay is refused "if NAME is
  marked as done and its journal lacks a step", and it is when only the conveyor's journal is cut.
- What it did: it printed `conveyor replied as recorded in 2 steps` and exited with 0, so a script
  would pass the changed controller.
- Likewise after `cut conveyor 2940000; rm copy/gripper.journal`, with `3 steps`. There the conveyor's
  last recorded reply is `wake 2940000`, and the lift's journal goes on to 9.88 s.

### For the owner to decide
- A controller that answers `end` and then doesn't exit leaves the run unfinished until it's killed,
  with one reminder after 5 s. That follows from having no timeout, but it would hang an unattended test.
- With no `--until`, a run goes on for ever if its only `--may-end` controller has gone idle for good
  while another keeps waking. Nothing is said, and that one's journal grew by 3 MB a second.
- A controller can't use the terminal. Reading /dev/tty, as a password prompt does, stops the run with
  `a's controller tried to use the terminal`. So does writing to standard error under `stty tostop`.
  Neither README.md nor NOTES.md says so.
- Replacing a working member's journal with a copy of itself stops the run, but the reason names a
  file that the user never saw: `belt's wrapper failed: c4/.draft-184623931173192390: no such file or
  folder`.

## 2027-01-08, at b39db63 (the same code, where the review above didn't look)
Five more bugs. The first three come in ordinary runs, and the last two need a folder that's changed
by hand. The two above are still open.

### What I tried
- Blame where a loop of controllers works beside a lone one, checked by speeding up the one named.
- Long runs beside finished members, a full mesh of 64, and 400,000 messages from two senders in a step.
- A wrapper paused for 2.3 s after one system call at a time, in about 1,000 runs, with controllers that
  write much and exit at once, or write too late. No exit code, message or trace's length changed.
- Racing `new` and racing joins, a run inside another's folder, subfolders that come and go, a link
  that's repointed, a changed plan, a folder that's used again, and low limits on open files.
- What a controller gets: arguments, environment, descriptors, and CR, NUL and a BOM in messages. Its
  2 s at a stop, and running under a shell, `timeout`, `setsid`, `strace` and `valgrind`.
- The demo's folders from builds 0500bf8 and 787ef69. Their traces, reports and the lift's replay agree.

### Bugs
Below, `sh tick.sh 0.1 1000` works for 0.1 s in each step, and wakes every 1,000 microseconds:

    while read word value; do
      case $word in time) now=$value;; go) sleep $1; echo wake $((now + $2));; esac
    done

**1. The report names the wrong controller if the slowest one has brief waits of its own.**

    instep new c --until 30ms camera lift sensor m1 m2 m3
    to="--to m1=1ms --to m2=1ms --to m3=1ms"
    instep run c camera $to -- sh -c 'sleep 2.8; echo idle' &
    instep run c lift $to --to sensor=0s -- sh tick.sh 0.1 1000 &
    instep run c sensor --to lift=1ms -- sh tick.sh 0 1000 &
    for m in m1 m2 m3; do instep run c $m -- sh tick.sh 0 30000 & done; wait

- Right answer: the lift. It's busy for 3.14 s of the run's 3.21 s, and finishes after the camera.
  README.md puts such a wait down to "the one that finishes last, since that's the one to speed up".
  With a camera that takes no time, the run still takes 3.21 s. Rule 7's "for as long as it had been
  working" could mean only since its last wait, but the lift's waits come to 0.045 s in all.
- What it did: five runs of five ended like `camera held the others back most: m1 for 2.777s, m2 for 2.777s,
  m3 for 2.776s.` The table gives the camera 8.3 s, and the lift 4.7 s.
- Without the sensor's `--to`, the work and the run's length are the same, but the camera gets 0.01 s
  and the lift 12.9 s.

**2. Members that have finished make the rest of the run 12 times slower.**

    instep new c --until 300s a b $(seq -f i%g 30)
    for i in $(seq 30); do instep run c i$i -- echo idle & done
    export PYTHONPATH=demo; p='import plc; plc.serve(lambda now, _: now + 1000)'
    instep run c a --to b=0s -- python3 -c "$p" &
    instep run c b --to a=1ms -- python3 -c "$p"; wait

- Right answer: about 16 s, as with `a` and `b` alone. The other 30 have no links, and have finished
  in the first moment. A run of 32 is the size that README.md gives.
- What it did: it took 193 s on four cores, and 698 s of processor time in place of 19 s. The report
  puts that time down to `a` and `b`. In a like run with controllers in C, 10 such members doubled the
  time, and 30 made it 8 to 13 times as long.

**3. At a stop, a controller with a long unread prompt is killed without SIGTERM or its 2 s.**

    instep new c a b
    instep run c b -- sh -c 'trap "echo TERM >&2" TERM; echo idle; sleep 9' &
    instep run c a --to b=1ms -- sh -c "seq -f 'send b 1000 box %g' 10000; echo idle; sleep 1; exit 3"

- Right answer: `TERM` is printed, as it is with 1,000 messages. NOTES.md says that the other
  controllers "get SIGTERM, and SIGKILL 2 s later", which is their only chance to save anything.
- What it did: the handler never ran. Nor did that of a Python controller which was reading its step
  at 10 ms a message, once the step had 5,000 of them. With 4,500 it ran.

**4. A plan that's overwritten isn't noticed, and the run loses a message or hangs.**

    instep new c --until 5ms a b; instep new longer --until 10ms a b
    instep run c b -- sh tick.sh 0 1000 & sleep 1; cp longer/plan.json c/
    instep run c a --to b=1ms -- printf 'send b 8000 box\nwake 9000\nlog done\nidle\n'

- Right answer: a stop. NOTES.md says that replacing plan.json stops the run.
- What it did: both wrappers exit with 0, and the run is complete. The trace goes on to 0.009000, but
  the box that's due at 0.008000 is never delivered, against rule 2.
- If `a` runs tick.sh too, and is the one that's launched before the `cp`, the run hangs. `b` waits for
  `a's step at time 6000`, while the report has `a` as finished.

**5. A second run in a partly cleared folder keeps the first run's results.**

    instep new c a; instep run c a -- printf 'log old\nidle\n'
    rm c/*.journal c/*.done; instep run c a -- printf 'log new\nidle\n'

- Right answer: a refusal, since a folder holds one run, or else the new run's results, by rule 8.
- What it did: it exits with 0. `instep trace c` prints `a: new`, and trace.txt still has `a: old`.

### For the owner to decide
- A wrapper from before `--may-end` (787ef69) can join a run in which another has the option, and steps
  past its `end`. The new wrapper exits with 0, and trace.txt goes on for 7 ms after `a ended the run`.
  Only the old wrapper complains, that a.journal is damaged. Should mixed builds be refused?
- A crash behind a pipe, as in `sh -c 'tee in.log | python3 lift.py'`, isn't noticed, since the shell
  and `tee` live on. The run waits as it does for any controller that hangs.
- If the helper process `stet-exec` gets SIGKILL, alone or with its wrapper, the run stops with the right
  name, but the controller's children live on. NOTES.md says that they're killed with the wrapper.
