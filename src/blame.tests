// These tests read the report of whole runs, to see whom it blames.
import exec { Script }
import server/scenarios { HostProcess, read_file, run_command, start_command, wait }
import ./helpers {
  has_file, held_back_column, idle, idle_after, journal_lines, replying, reported, start_member,
  ticking, verdict, waited_column, with_exact_time, with_tool,
}
import ./machines { start_and_pause, with_factory }
import ./model { Member, SmallDelay }
import ./workload { Routine, Workload }

with scenarios

test "a wait is blamed on the slow controller, and not on the one in between" {
  with_tool(() => {
    Exec.register("quick", idle())
    Exec.register("slow", idle_after(3s))
    _ = run_command("new cell gripper lift belt")
    wrappers = [
      "gripper -- quick",
      "lift --to gripper=0s -- quick",
      "belt --to lift=0s -- slow",
    ].map(words => start_command("run cell {words}"))

    wait(2s)
    so_far = run_command("report cell").stdout
    expect so_far.starts_with("The run is unfinished.")
    expect so_far.contains("belt held the others back most: gripper for 1.")

    for wrapper in wrappers { expect wrapper.wait_for_exit(1m) == 0 }
    report = read_file("cell/report.txt") else ""
    expect report.starts_with("The run is complete.")
      and report == run_command("report cell").stdout
    expect report.contains("belt held the others back most: gripper for 2.")
  })
}

test "of two that work at the same time, the slower is blamed, whichever is listed first" {
  with_tool(() => {
    _ = run_command("new cell {each("lift belt", "belt lift")} arm")
    wrappers = [("belt", 2s), ("lift", 3s), ("arm", 0s)].map(((name, work)) => {
      Exec.register(name, idle_after(work))
      start_command("run cell {name}{if name == "arm" { "" } else { " --to arm=0s" }} -- {name}")
    })

    for wrapper in wrappers { expect wrapper.wait_for_exit(1m) == 0 }
    report = read_file("cell/report.txt") else ""
    sentence = report.lines().last() else ""
    expect sentence.starts_with("lift held the others back most: belt for ")
    expect sentence.contains(", arm for ")
  })
}

type Seconds = Int where 0 <= it <= 3

test "however the work is spread, each is blamed for the time that the others lost by it" (
  work: [[Seconds; 3]; 3],
  relay_work: Seconds,
) {
  set_time_limit(120s)
  with_exact_time(() => {
    // Three sources work at the same time. The relay needs them all, and the sink needs the relay.
    sources: [Str] = ["belt", "lift", "arm"]
    _ = run_command("new cell belt lift arm relay sink")
    for at, name in sources {
      Exec.register(name, ticking([0s] + work[at].map(seconds => seconds * 1s), period: 1))
    }

    Exec.register("relay", ticking([0s, relay_work * 1s], period: 100))
    Exec.register("sink", ticking([0s, 0s], period: 200))
    commands = sources.map(name => "{name} --to relay=10us -- {name}")
      + ["relay --to sink=10us -- relay", "sink -- sink"]
    wrappers = commands.map(words => start_command("run cell {words}"))
    _ = verdict(wrappers)

    longest = work.map(steps => steps.sum()).max() else panic("there are three")
    blame = sources.map(name => reported(name, held_back_column, 1s) else panic("it has a row"))
    for at, steps in work { expect steps.sum() == longest or blame[at] == 0 }

    // The sources wait too, once they have finished.
    expect blame.sum() == 2 * longest + work.sum(steps => longest - steps.sum())
    expect reported("relay", held_back_column, 1s) == 4 * relay_work
  })
}

test "a slow monitor is blamed, though nobody listens to it" {
  with_exact_time(() => {
    _ = run_command("new cell --until 20ms belt monitor")
    expect verdict([
      start_member("belt", "--to monitor=1ms", ticking([0s; 21], [("monitor", 1000)])),
      start_member("monitor", "", ticking([100ms; 21])),
    ]) == "monitor held the others back most: belt for 2.100s."
    expect reported("belt", waited_column, 1ms) == 2100
  })
}

test "the last to finish isn't blamed for the time that it was waiting too" {
  with_exact_time(() => {
    _ = run_command("new cell --until 20ms belt logger scanner")
    expect verdict([
      start_member("belt", "--to scanner=1ms", ticking([0s; 21], [("scanner", 1000)])),
      start_member("logger", "", ticking([0s; 21])),
      start_member("scanner", "--to logger=0s", ticking([100ms; 21], [("logger", 0)])),
    ]) == "scanner held the others back most: belt for 2.100s, logger for 2.100s."
    expect reported("scanner", held_back_column, 1ms) == 4200
    expect reported("logger", held_back_column, 1ms) == 0
  })
}

test "a wait at the end goes to the last to finish of those that were working" {
  with_exact_time(() => {
    _ = run_command("new cell {each("a b c", "c a b")}")
    wrappers = [("a", 0s), ("b", 1s), ("c", 2s)].map(((name, work)) => {
      start_member(name, "", ticking([work]))
    })

    expect verdict(wrappers) == "c held the others back most: a for 2.000s, b for 1.000s."
    expect reported("b", held_back_column, 1ms) == 0
  })
}

test "one that may end the run is blamed for the steps that it holds up, and for no other wait" {
  with_exact_time(() => {
    _ = run_command("new cell a b c")
    (steps, bs_blame) = each((1, 0), (2, 1500))
    _ = verdict([
      start_member("a", "", ticking(List.filled(steps, 0s))),
      start_member("b", "--may-end", ticking([1500ms])),
      start_member("c", "", ticking([2s])),
    ])

    expect reported("b", held_back_column, 1ms) == bs_blame
    expect reported("c", held_back_column, 1ms) == 2500 - bs_blame
  })
}

test "waiting for others to join isn't counted" {
  with_exact_time(() => {
    _ = run_command("new cell a b")
    early = start_member("a", "", ticking([0s]))
    wait(2s)
    _ = verdict([early, start_member("b", "", ticking([0s]))])
    for name in ["a", "b"] { expect reported(name, waited_column, 10ms) == 0 }
  })
}

test "a listener that keeps up is blamed for just its last step" {
  with_exact_time(() => {
    _ = run_command("new cell --until 20ms belt logger scanner")
    expect verdict([
      start_member("belt", "", ticking([0s])),
      start_member("logger", "", ticking([80ms; 21])),
      start_member("scanner", "--to logger=0s", ticking([100ms; 21])),
    ]).starts_with("scanner held the others back most: ")
    expect reported("scanner", held_back_column, 10ms) == 210 + 50
    expect reported("logger", held_back_column, 10ms) == 8 + 8
  })
}

const to_monitors = "--to m1=1ms --to m2=1ms --to m3=1ms"

// Three members that take no time, and only step at the start and at this time.
fn start_monitors(end: Duration) -> List<HostProcess> {
  monitor = replying("wake {end.micros()}\nidle\n")
  ["m1", "m2", "m3"].map(name => start_member(name, "", monitor))
}

// Starts the monitors beside these members, each with its options and its work in each step.
fn start_scan(members: [(Str, Str, [Duration])]) -> List<HostProcess> {
  _ = run_command("new cell --until 20ms {members.map(member => member.0).join(" ")} m1 m2 m3")
  members.map(((name, options, work)) => start_member(name, options, ticking(work)))
    + start_monitors(20ms)
}

// An exit counts as work, and takes this many milliseconds. So for each member that finishes early,
// the last to finish gets that much more, and the one on the chain at that time gets that much
// less.
const exit = 2

// Checks these members' blame in milliseconds, and that the first of them is named.
fn expect_blame(wrappers: [HostProcess], shares: [(Str, Int)]) {
  expect verdict(wrappers).starts_with("{shares[0].0} held the others back most: ")
  for (name, share) in shares { expect reported(name, held_back_column, 1ms) == share }
}

test "the wait at the end for a listener that keeps up goes to its sender" {
  with_exact_time(() => {
    wrappers = start_scan([("scanner", "--to logger=0s", [100ms; 21]), ("logger", "", [70ms; 21])])
    expect_blame(wrappers, [("scanner", 7000 - 3 * exit), ("logger", 280 + 3 * exit)])
  })
}

test "a listener that falls behind is named" {
  with_exact_time(() => {
    wrappers = start_scan([("scanner", "--to logger=0s", [70ms; 21]), ("logger", "", [100ms; 21])])
    expect_blame(wrappers, [("logger", 7000 + 3 * exit), ("scanner", 280 - 3 * exit)])
  })
}

test "a wait for the steps of a listener that keeps up goes to its sender" {
  with_exact_time(() => {
    (link, scanners, loggers) =
      each(("--to logger=0s", 6790 - 3 * exit, 490 + 3 * exit), ("--to logger=1ms", 6720, 210))
    wrappers = start_scan([("scanner", link, [100ms; 21]), ("logger", to_monitors, [70ms; 21])])
    expect_blame(wrappers, [("scanner", scanners), ("logger", loggers)])
  })
}

test "the blame passes through a relay that takes no time" {
  with_exact_time(() => {
    wrappers = start_scan([
      ("scanner", "--to relay=0s", [100ms; 21]),
      ("logger", "", [70ms; 21]),
      ("relay", "--to logger=0s", [0s; 21]),
    ])

    expect_blame(wrappers, [("scanner", 9100 - 3 * exit), ("logger", 350 + 3 * exit), ("relay", 0)])
  })
}

test "one that merely works alongside the chain of waits gets no blame" {
  with_exact_time(() => {
    wrappers = start_scan([
      ("scanner", "--to logger=0s", [100ms; 21]),
      ("logger", "", [70ms; 21]),
      ("camera", "", [1800ms]),
    ])

    expect_blame(wrappers, [
      ("scanner", 7300 - 4 * exit),
      ("logger", 350 + 4 * exit),
      ("camera", 0),
    ])
  })
}

test "a listener that keeps up gets at most its latest step in a run that's live or stopped" {
  with_exact_time(() => {
    wrappers = start_scan([
      ("scanner", "--to logger=0s", [100ms; 21]),
      ("logger", each("", to_monitors), [70ms; 21]),
      ("camera", "", [1500ms]),
    ])

    wait(1530ms + each(0..3) * 35ms)
    var latest_step = 70
    if each(true, false) {
      victim = each(0, 1)
      if victim == 1 { latest_step += 100 }  // It's waited for until the death is noticed.
      wrappers[victim].signal(:kill)
      for at, wrapper in wrappers { expect at == victim or wrapper.wait_for_exit(1m) == 1 }
    }

    expect run_command("report cell").stdout.contains("\nscanner held the others back most: ")
    expect reported("logger", held_back_column, 1ms) is some(blame) and blame <= 4 * latest_step
  })
}

// The lift works for 3.1 s, with a brief wait for its sensor after each step. The camera has one
// long step. Three monitors step at the start and at the end, and may need those two for that.
fn start_inspection(camera_work: Duration, has_links: Bool) -> List<HostProcess> {
  _ = run_command("new cell --until 30ms camera lift sensor m1 m2 m3")
  to = if has_links { to_monitors } else { "" }
  [
    start_member("camera", to, ticking([camera_work])),
    start_member("lift", "{to} --to sensor=0s", ticking([100ms; 31])),
    start_member("sensor", "--to lift=1ms", ticking([2ms; 31])),
  ] + start_monitors(30ms)
}

test "brief waits don't pass the slowest one's blame to one that finished sooner" {
  with_exact_time(() => {
    wrappers = start_inspection(2800ms, each(true, false))
    expect verdict(wrappers).starts_with("lift held the others back most: ")
    expect reported("lift", held_back_column, 250ms) == 51  // 4 * 3.1 s, and 0.35 s of the camera's
    expect reported("camera", held_back_column, 10ms) == 0
  })
}

test "one that finishes after the one with brief waits gets the blame" {
  with_exact_time(() => {
    expect verdict(start_inspection(4s, true)).starts_with("camera held the others back most: ")
    for name in ["m1", "m2", "m3"] { expect reported(name, waited_column, 100ms) == 40 }

    // The lift and the sensor wait for it too, for the last 0.84 s.
    expect reported("camera", held_back_column, 20ms) == 3 * 200 + 2 * 42
  })
}

test "one with brief waits keeps its blame from both a listener and one that finished sooner" {
  with_exact_time(() => {
    _ = run_command("new cell --until 30ms camera lift sensor m1 m2 m3 logger")
    wrappers = [
      start_member("camera", to_monitors, ticking([2800ms])),
      start_member("lift", "{to_monitors} --to sensor=0s --to logger=0s", ticking([100ms; 31])),
      start_member("sensor", "--to lift=1ms", ticking([0s; 31])),
      start_member("logger", to_monitors, ticking([70ms; 31])),
    ] + start_monitors(30ms)

    // All wait for the logger's last step, and the monitors for the one before it too.
    expect_blame(wrappers, [("lift", 13_490 - 4 * exit), ("logger", 630 + 4 * exit), ("camera", 0)])
  })
}

test "a controller that's slow to exit is blamed" {
  with_exact_time(() => {
    _ = run_command("new cell a b")
    lingering = Script { steps: [:stdout("idle\n"), :read_to_end, :sleep(3s)] }
    expect verdict([start_member("a", "", ticking([0s])), start_member("b", "", lingering)])
      == "b held the others back most: a for 3.000s."
  })
}

// The belt finishes at once. The lift works for 2 s, and the arm waits for it.
fn start_trio() -> List<HostProcess> {
  _ = run_command("new cell belt lift arm")
  [
    start_member("belt", "", ticking([0s])),
    start_member("lift", "--to arm=0s", ticking([2s])),
    start_member("arm", "", ticking([0s])),
  ]
}

test "a paused wrapper is blamed from when it could have moved, until it has finished" {
  with_exact_time(() => {
    wrappers = start_trio()

    // The wait in which the arm is paused counts up to its limit, which comes 10 ms later.
    (paused, lifts_blame, arms_blame) = each((0, 200 + 200, 0), (2, 200 + 101, 1 + 1))
    wait(1s)
    wrappers[paused].signal(:stop)
    wait(2s)
    wrappers[paused].signal(:cont)
    expect verdict(wrappers).starts_with("lift held the others back most: ")
    expect reported("lift", held_back_column, 10ms) == lifts_blame
    expect reported("arm", held_back_column, 100ms) == 10 * arms_blame  // less the launches
    expect reported("belt", held_back_column, 1ms) == 0
  })
}

test "the wait at the end counts in a run that's live or stopped" {
  with_exact_time(() => {
    wrappers = start_trio()
    wait(500ms)
    if each(true, false) { wrappers[1].signal(:stop) }
    wait(1s)
    if each(true, false) {
      wrappers[1].signal(:kill)
      for at in [0, 2] { expect wrappers[at].wait_for_exit(1m) == 1 }
      wait(1h)
    }

    expect reported("belt", waited_column, 500ms) == 3
    expect reported("arm", held_back_column, 1ms) == 0
  })
}

test "in a live run, a wrapper that was paused while waiting doesn't take a worker's blame" {
  with_exact_time(() => {
    wrappers = start_trio()
    wait(300ms)
    wrappers[2].signal(:stop)
    wait(1200ms)
    expect reported("belt", waited_column, 500ms) == 3
    expect reported("arm", held_back_column, 1ms) == 0
  })
}

test "a wrapper that's resumed long after a stop adds nothing to the others' waits" {
  with_exact_time(() => {
    wrappers = start_trio()
    wait(1s)
    wrappers[2].signal(:stop)
    wrappers[1].signal(:kill)
    wait(1h)
    wrappers[2].signal(:cont)
    for at in [0, 2] { expect wrappers[at].wait_for_exit(1m) == 1 }
    expect reported("belt", waited_column, 500ms) == 2
  })
}

// It's out of step with the wrappers' regular looks.
const tick = 70ms

fn start_workload(load: Workload) -> List<HostProcess> {
  _ = run_command("new cell --until {workload.until}ms {model.names.join(" ")}")
  List.filled_by(4, at => {
    (member, routine) = (load.members[at], load.routines[at])
    options = member.links.map(link => "--to {link.to}={link.delay}ms").join(" ")
    work = routine.steps().map(ticks => ticks * tick)
    start_member(member.name, options, ticking(work, period: routine.rhythm.period * 1000))
  })
}

fn expect_blame_on_chains(load: Workload) {
  with_exact_time(() => {
    _ = verdict(start_workload(load))
    var least = [0; 4], most = [0; 4]
    for now in 0..load.length() {
      for waiter in 0..4 {
        if load.working(now).has(waiter) { continue }
        blamed = load.to_blame(waiter, now).keys()
        for at in blamed { most[at] += 1 }
        if blamed is [only] { least[only] += 1 }
      }
    }

    for at, name in model.names {
      expect reported(name, held_back_column, tick) is some(blame)
        and least[at] <= blame <= most[at]
    }
  })
}

test "in any network, each moment of a wait goes to the one working on the chain to its end" (
  links: List<(Member, Member, SmallDelay)>,
  routines: [Routine; 4],
) {
  set_time_limit(120s)

  // With few links, more of them work at the same time.
  expect_blame_on_chains(Workload(links.first_items(each(2, 4, 16)), routines))
}

test "in any pipeline, the blame follows chains that are long" (routines: [Routine; 4]) {
  set_time_limit(120s)
  expect_blame_on_chains(Workload([(3, 2, 0), (2, 1, each(0, 1)), (1, 0, 1)], routines))
}

test "a listener's work before its last wait isn't blamed, if its sender was working then" {
  resting = Routine { rhythm: :often, work: [0; 5] }
  listener = Routine { ..resting, work: [0, 0, 0, 1, 1] }
  sender = Routine { ..resting, work: [0, 0, 0, 0, 2] }
  expect_blame_on_chains(Workload([(3, 2, 0)], [resting, resting, listener, sender]))
}

test "in any network, all the time that's lost is put down to a controller that was working" (
  links: List<(Member, Member, SmallDelay)>,
  routines: [Routine; 4],
) {
  set_time_limit(120s)
  with_exact_time(() => {
    load = Workload(links, routines)
    _ = verdict(start_workload(load))
    ticks = List.filled_by(load.length(), now => load.working(now))
    var unexplained = 0
    for at, name in model.names {
      waited = ticks.count(working => not working.has(at))
      expect reported(name, waited_column, 1ms) == (waited * tick).ms()

      // It gets all that was lost while it alone was working. If nobody listens to it, it gets
      // nothing unless it was at some time the last to finish of those that were.
      var least = 0, most = 0, may_matter = links.any(((from, to, _)) => from == at and to != at)
      for working in ticks {
        if not working.has(at) { continue }
        most += 4 - working.size
        if working.size == 1 { least += 3 }
        if working.all(other => load.finish(other) <= load.finish(at)) { may_matter = true }
      }

      blame = reported(name, held_back_column, tick) else panic("it has a row")
      expect least <= blame <= most and (may_matter or blame == 0)
      unexplained += waited - blame
    }

    expect unexplained == 0
  })
}

test "at any point of any run, nobody is blamed for more than was lost while it worked" (
  links: List<(Member, Member, SmallDelay)>,
  routines: [Routine; 4],
) {
  set_time_limit(120s)
  with_exact_time(() => {
    load = Workload(links.first_items(each(3, 16)), routines)
    wrappers = start_workload(load)
    var most = [0; 4]
    for now in 0..load.length() {
      wait(tick)
      for at in load.working(now) { most[at] += 4 - load.working(now).size }
      for at, name in model.names {
        expect reported(name, held_back_column, tick) is some(blame) and blame <= most[at]
      }
    }

    _ = verdict(wrappers)
  })
}

test "in any network, a paused wrapper gets all the blame and changes no step" (
  links: List<(Member, Member, SmallDelay)>,
  seed: u8,
  victim: Member,
  moment: u8,
) {
  set_time_limit(120s)
  with_factory(() => {
    members = model.loopless(links)
    wrappers = start_and_pause(members, seed, victim, moment)

    // After a second, the others have gone as far as they can.
    wait(1s)
    settled = model.names.map(name => journal_lines(name).size)
    wait(500ms)
    for at, name in model.names {
      if at == victim or has_file("{name}.done") { continue }
      added = journal_lines(name)[settled[at]..].filter(line => not line.starts_with("stalled "))
      expect not added.is_empty()
      expect added.all(line => line.starts_with("waited {model.names[victim]} "))
    }

    wrappers[victim].signal(:cont)
    for wrapper in wrappers { expect wrapper.wait_for_exit(1m) == 0 }
    order = model.order(members)
    expect read_file("cell/trace.txt") == model.trace(members, seed, 5, order.map(name => name[..]))
  })
}
