// These tests kill wrappers and controllers in whole runs, and see who is named.
import exec { Script }
import sim
import server/scenarios { CommandResult, read_file, run_command, start_command, wait, write_file }
import ./helpers {
  all_files, expect_stop, has_file, idle, idle_after, lines_of, mute, published_steps, start_member,
  wait_until_joined, with_tool,
}
import ./machines { start_and_pause, start_machine, with_factory }
import ./main
import ./model { Member, SmallDelay }

with scenarios

test "a killed wrapper stops everyone with its name, even one that nobody listens to" {
  with_factory(() => {
    Exec.register("plc", mute())
    _ = run_command("new cell belt lift arm")
    var wrappers = ["belt --to lift=1us", "lift", "arm"].map(words => {
      start_command("run cell {words} -- plc")
    })

    wait(1s)
    victim = each(0..3)
    wrappers.remove(victim).signal(:kill)
    expect_stop(wrappers, "{["belt", "lift", "arm"][victim]}'s wrapper died")
  })
}

test "a death is noticed by a wrapper that never has to wait, or is seeing its controller out" {
  with_factory(() => {
    var ticks = List<exec.ScriptStep>()
    for time in 1..200 { ticks.append([:sleep(20ms), :stdout("wake {time}\n")]) }
    Exec.register("plc", Script { steps: each(ticks, [:stdout("idle\n"), :sleep(1m)]) })
    Exec.register("mute", mute())
    _ = run_command("new cell belt lift")
    belt = start_command("run cell belt -- plc")
    lift = start_command("run cell lift -- mute")
    wait(300ms)
    lift.signal(:kill)
    wait(500ms)
    expect read_file("cell/stopped") == "lift's wrapper died\n"
    expect_stop([belt], "lift's wrapper died")
  })
}

test "a controller's death is noticed while its wrapper catches up with a neighbor" {
  run_as_written()
  with_factory(() => {
    var backlog = `{"name":"belt","links":[{"to":"lift","delay":1}]}` + "\n"
    for time in 0..200 {
      backlog.add("time {time}\ngo\nlog {"x".repeat(16_000)}\nwake {time + 1}\n")
    }

    // Reading takes no simulated time, so a breach at the end shows a wrapper that went on too far.
    backlog.add("time 200\ngo\nwake 0\n")
    Exec.register("plc", Script { code: 3, steps: [:stdout("idle\n"), :sleep(200ms)] })
    _ = run_command("new cell belt lift")
    write_file("cell/belt.journal", backlog)
    write_file("cell/belt.done", "0 201 200\n")
    (result, _) = sim.pause_at_file_operation(
      120,
      1m,
      () => run_command("run cell lift -- plc"),
      _ => {
        expect published_steps("lift") == "time 0\ngo\nidle\n"
        wait(1s)
      },
    )

    expect result.stderr == "instep: the run was stopped: lift's controller exited with code 3\n"
  })
}

test "a wrapper that dies while the others are still joining stops them too" {
  with_factory(() => {
    _ = run_command("new cell belt lift arm")
    belt = start_command("run cell belt -- plc")
    wait(1s)
    belt.signal(:kill)
    expect_stop([start_command("run cell lift -- plc")], "belt's wrapper died")
    expect_stop([start_command("run cell arm -- plc")], "belt's wrapper died")
  })
}

test "a controller's death stops the run, even for those that had finished" {
  with_factory(() => {
    Exec.register("quick", idle())
    Exec.register("faulty", Script { code: 3, steps: [:sleep(2s)] })
    _ = run_command("new cell belt lift")
    wrappers = ["belt -- quick", "lift -- faulty"].map(words => start_command("run cell {words}"))
    expect_stop(wrappers, "lift's controller exited with code 3")
    expect has_file("belt.done")
  })
}

test "neither a finished wrapper's death nor a second launch stops the run" {
  with_factory(() => {
    Exec.register("quick", idle())
    Exec.register("slow", idle_after(3s))
    _ = run_command("new cell belt lift")
    belt = start_command("run cell belt -- quick")
    lift = start_command("run cell lift -- slow")
    wait(1s)
    belt.signal(:kill)
    expect run_command("run cell lift -- quick").exit_code == 2
    expect lift.wait_for_exit(1m) == 0
  })
}

test "if nobody is left to stop the run, it's unfinished, and the report says who died" {
  with_tool(() => {
    _ = run_command("new cell a")
    wrapper = start_member("a", "", Script { steps: [:stdout("wake 5\n"), :sleep(9s)] })
    wait(1s)
    expect published_steps("a") == "time 0\ngo\nwake 5\n"
    wrapper.signal(:kill)
    wait(1s)
    expect all_files().keys().sorted() == ["cell/a.journal", "cell/plan.json"]
    expect run_command("trace cell") == CommandResult { stdout: "unfinished\n" }
    report = run_command("report cell").stdout.lines().map(line => line.words().list().join(" "))
    expect report[0] == "The run is unfinished." and report[3].starts_with("a died 0.000000 1 ")
  })
}

// Holds up each launch for longer than the runtime allows. `answer_next` would take no time.
type SlowLaunches {}

SlowLaunches is Exec {
  fn spawn(self, _run: exec.Command, _options: exec.Start) -> Exec.spawn {
    Sim.delay(31_000)
    :timed_out
  }

  // These two can't be forwarded, and aren't used.
  fn find(self, _run: exec.Command, _options: exec.Start) -> Exec.find { :found }
  fn replace(self, _run: exec.Command, _options: exec.Start) -> Exec.replace { :failed(:denied) }

  forward report_invalid, stream, wait, wait_without_reaping, defer_reaping, killed_leftovers
  forward wait_for_any, has_ended, resource_usage, signal, attach_to_task, pid, standard_stream
  forward inherited, open_stream, adopt_orphans, adopted, unreaped, take_adopted, signal_adopted
  forward reap, modes, set_modes, resize, window_size, control_line, line_status, foreground
  forward set_foreground, reclaim_foreground, pipe, open_terminal, terminal_name, from_file
  forward from_file_at_end, sandbox_replacement
}

fn main_with_slow_lift() -> u8 {
  if Env.args().all(word => word.text() != "lift") { return main.main() }
  with Exec = SlowLaunches {} { main.main() }
}

test "a death is noticed between launches that keep being held up" {
  scenarios.run(main_with_slow_lift, autostart: false, () => {
    Exec.register("plc", mute())
    _ = run_command("new cell belt lift")
    belt = start_command("run cell belt -- plc")
    lift = start_command("run cell lift -- plc")
    wait(1s)
    belt.signal(:kill)
    expect lift.wait_for_exit(28s) is none and lift.wait_for_exit(3s) == 1
    expect_stop([lift], "belt's wrapper died")
  })
}

test "whenever a wrapper is killed, the other completes the run or names it" {
  set_time_limit(120s)
  with_factory(() => {
    members = copy model.declare([(0, 1, 0), (1, 0, 1)])[..2]
    _ = run_command("new cell --until 2us lift belt")
    survivor = start_machine(members[0], 1)
    victim = start_machine(members[1], 1)
    wait_until_joined("belt")
    moment = each(0..40)
    wait(moment * 2ms)
    victim.signal(:kill)

    // The moments have to span the run, so the first is before its end and the last is after.
    if not has_file("belt.done") {
      expect moment < 39
      expect_stop([survivor], "belt's wrapper died")
    } else {
      expect moment > 0
      expect survivor.wait_for_exit(1m) == 0
      expect read_file("cell/trace.txt") == model.trace(members, 1, 2, ["lift", "belt"])
    }
  })
}

test "in any network, a killed wrapper is named by all the others" (
  links: List<(Member, Member, SmallDelay)>,
  seed: u8,
  victim: Member,
  moment: u8,
) {
  set_time_limit(120s)
  with_factory(() => {
    members = model.loopless(links)
    var wrappers = start_and_pause(members, seed, victim, moment)
    wrappers.remove(victim).signal(:kill)
    if has_file("{model.names[victim]}.done") {
      for wrapper in wrappers { expect wrapper.wait_for_exit(1m) == 0 }
    } else {
      reason = "{model.names[victim]}'s wrapper died"
      expect_stop(wrappers, reason)
      expect (read_file("cell/trace.txt") else "").ends_with("stopped: {reason}\n")
    }

    // Nobody has gone on without it.
    for name, steps in model.simulate_centrally(members, seed, 5) {
      expect lines_of(steps).starts_with(published_steps(name))
    }
  })
}
