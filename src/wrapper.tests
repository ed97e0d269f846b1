// These tests run several real wrappers at once on a simulated machine.
import exec { Script }
import io
import sim
import server/scenarios {
  read_file, remove_file, run_command, set_disk_fault, start_command, wait, write_file,
}
import ./helpers {
  all_files, expect_stop, has_file, idle, lines_of, published_steps, replying, wait_until_joined,
}
import ./machines { factory, start_and_pause, start_factory, start_machine, with_factory }
import ./model { Member, SmallDelay }

test "wrappers take the steps that a central clock would" with scenarios {
  with_factory(() => {
    seed = u8(each(0..3))
    for wrapper in start_factory(seed, "12us") { expect wrapper.wait_for_exit(1m) == 0 }
    for name, steps in model.simulate_centrally(factory(), seed, 12) {
      expect published_steps(name) == lines_of(steps)
    }
  })
}

test "the trace is the same however the wrappers are paused and scheduled" with scenarios {
  set_time_limit(120s)
  with_factory(() => {
    sim.set_max_delay(1s)
    simulate(only: [], () => {
      for wrapper in start_factory(1, "4us") { expect wrapper.wait_for_exit(1h) == 0 }
    })

    order: [Str] = ["belt", "lift", "gripper", "arm"]
    expect read_file("cell/trace.txt") == model.trace(factory(), 1, 4, order)
  })
}

test "a loop with no delay is refused before any controller starts" with scenarios {
  with_factory(() => {
    _ = run_command("new cell belt lift")
    belt = start_command("run cell belt --to lift=0s -- plc")
    lift = start_command("run cell lift --to belt=0s -- plc")
    for wrapper in [belt, lift] {
      expect wrapper.wait_for_exit(1m) == 1
      expect wrapper.stderr()
        == "instep: the run was stopped: a loop has no delay: belt -> lift -> belt\n"
    }

    expect Exec.calls.all(call => call[0] != "plc")
  })
}

test "a message that comes sooner than declared is never published" with scenarios {
  with_factory(() => {
    Exec.register("plc", replying("send belt 4 early\nidle\n"))
    _ = run_command("new cell belt")
    result = run_command("run cell belt --to belt=5us -- plc")
    expect result.exit_code == 1 and published_steps("belt") == ""
    expect result.stderr.ends_with(
      "belt's controller sent to belt at time 0 for time 4, but declared a delay of 5 microseconds\n"
    )
  })
}

test "a long wait is explained once, and stops nothing" with scenarios {
  with_factory(() => {
    Exec.register("quick", idle())
    Exec.register("slow", Script { steps: [:sleep(12s), :stdout("idle\n"), :sleep(7s)] })
    _ = run_command("new cell belt lift")
    lift = start_command("run cell lift -- quick")
    wait(12s)
    belt = start_command("run cell belt --to lift=0s -- slow")
    expect belt.wait_for_exit(1m) == 0 and lift.wait_for_exit(1m) == 0
    expect lift.stderr().lines() == [
      "instep: lift is waiting for belt to join",
      "instep: lift is waiting for belt's step at time 0",
    ]
    expect belt.stderr().lines() == [
      "instep: belt is waiting for its controller's reply at time 0",
      "instep: belt is waiting for its controller to exit at the end of its input",
    ]
  })
}

test "a pause that outlasts the runtime's limit on a launch stops nothing" with scenarios {
  with_factory(() => {
    Exec.register("plc", replying("log on\nidle\n"))
    _ = run_command("new cell belt lift")
    belt = start_command("run cell belt -- plc")
    lift = start_command("run cell lift -- plc")
    Exec.spawn.answer_next(:timed_out)
    for wrapper in [belt, lift] { _ = wrapper.wait_for_exit(5m) }
    expect read_file("cell/trace.txt") == "0.000000 belt: on\n0.000000 lift: on\n"
  })
}

test "no time limit ends a run, wherever it's paused and however often launches time out"
    with scenarios {
  run_as_written()
  set_time_limit(120s)
  with_factory(() => {
    members = copy model.declare([(0, 1, 0), (1, 0, 1)])[..2]
    _ = run_command("new cell --until 1us lift belt")
    operation = each(1..=500)
    for _ in 0..operation % 4 { Exec.spawn.answer_next(:timed_out) }
    (exit_codes, pause) = sim.pause_at_file_operation(
      operation,
      2h,
      () => members.map(member => start_machine(member, 1)).map(one => one.wait_for_exit(3h)),
      _ => wait(1h),
    )

    if operation == 500 { expect pause is none }  // So no operation was left out.
    expect exit_codes.all(code => code == 0)
    expect read_file("cell/trace.txt") == model.trace(members, 1, 1, ["lift", "belt"])
  })
}

test "a full disk ends every wrapper, and leaves no trace that looks whole" with scenarios {
  with_factory(() => {
    wrappers = start_factory(1, "1h")
    wait(300ms)
    set_disk_fault(:full)
    for wrapper in wrappers { expect wrapper.wait_for_exit(1m) == 1 }
    expect wrappers.any(wrapper => wrapper.stderr().contains("'s wrapper failed: cell/"))
    expect read_file("cell/trace.txt") is none
    expect run_command("trace cell").stdout.ends_with("\nunfinished\n")
  })
}

test "in any network, a run ends where a central clock would end it, whoever is paused" (
  links: List<(Member, Member, SmallDelay)>,
  enders: [Member; 2],
  seed: u8,
  victim: Member,
  moment: u8,
) with scenarios {
  set_time_limit(120s)
  with_factory(() => {
    members = model.with_enders(model.loopless(links), enders)
    wrappers = start_and_pause(members, seed, victim, moment)
    wait(300ms)
    wrappers[victim].signal(:cont)
    for wrapper in wrappers { expect wrapper.wait_for_exit(1m) == 0 }
    order = model.order(members)
    expect read_file("cell/trace.txt") == model.trace(members, seed, 5, order.map(name => name[..]))
  })
}

test "two that end the run at the same time each get their line" with scenarios {
  with_factory(() => {
    Exec.register("plc", replying("end\n"))
    _ = run_command("new two a b")
    wrappers = ["a", "b"].map(name => start_command("run two {name} --may-end -- plc"))
    for wrapper in wrappers { expect wrapper.wait_for_exit(1m) == 0 }
    expect read_file("two/trace.txt") == "0.000000 a ended the run\n0.000000 b ended the run\n"
  })
}

test "a controller that ends the run can still stop it" with scenarios {
  with_factory(() => {
    ended = "0.000000 a ended the run\n"
    (written, code, steps, fault) = each(
      ("end now\n", 0, "", `wrote "end now", which isn't a send, log, wake or idle line in UTF-8`),
      ("send a 5\nend\n", 0, "", "sent to a at time 0, with no delay declared for it"),
      ("end\n", 4, ended, "exited with code 4"),
      ("end\nidle\n", 0, ended, `wrote "idle" after its last step`),
    )

    Exec.register("plc", Script { ..replying(written), code: u8(code) })
    _ = run_command("new cell a")
    expect_stop([start_command("run cell a --may-end -- plc")], "a's controller {fault}")
    expect read_file("cell/trace.txt") == "{steps}stopped: a's controller {fault}\n"
  })
}

test "without --may-end, an end stops the run and isn't recorded" with scenarios {
  with_factory(() => {
    Exec.register("stray", replying("log done\nsend b 0 box\nend\n"))
    Exec.register("plc", idle())
    _ = run_command("new cell a b")
    wrappers = ["a --to b=0s -- stray", "b --may-end -- plc"].map(words => {
      start_command("run cell {words}")
    })

    reason = `a's controller wrote "end", but wasn't run with --may-end`
    expect_stop(wrappers, reason)
    expect read_file("cell/trace.txt") == "stopped: {reason}\n"
  })
}

test "a wrapper that's left over from an emptied folder leaves the next run alone" with scenarios {
  with_factory(() => {
    Exec.register("old", Script { steps: [:sleep(2s), :stdout("log old\nidle\n")] })
    Exec.register("new", Script { steps: [:sleep(4s), :stdout("log new\nidle\n")] })
    _ = run_command("new cell belt")
    leftover = start_command("run cell belt -- old")
    wait(1s)
    leftover.signal(:stop)
    for path in all_files().keys() { remove_file(path) }
    expect run_command("new cell belt").exit_code == 0
    belt = start_command("run cell belt -- new")
    leftover.signal(:cont)

    exit_codes = [belt, leftover].map(wrapper => wrapper.wait_for_exit(1m))
    expect read_file("cell/trace.txt") == "0.000000 belt: new\n"
    expect exit_codes[0] == 0 and exit_codes[1] == 1
  })
}

test "whenever its folder is set up again, a wrapper adds nothing to it" with scenarios {
  run_as_written()
  with_factory(() => {
    Exec.register("plc", Script { ..idle(), code: each(0, 3) })
    _ = run_command("new cell belt")
    plan = read_file("cell/plan.json") else panic("it has been set up")
    operation = each(1..=250)
    (exit_code, was_left_over) = sim.pause_at_file_operation(
      operation,
      1m,
      () => start_command("run cell belt -- plc").wait_for_exit(10s),
      _ => {
        // Until it has made a file, it may as well join the new run.
        has_begun = all_files().size > 1
        for path in all_files().keys() { remove_file(path) }
        write_file("cell/plan.json", plan)
        has_begun
      },
    )

    if operation == 250 { expect was_left_over is none }  // So no operation was left out.
    expect exit_code is not none
    if was_left_over == true { expect all_files().keys() == ["cell/plan.json"] }
  })
}

test "whenever the folder is moved or emptied, that's the reason, and no member is blamed"
    with scenarios {
  run_as_written()
  set_time_limit(120s)
  with_factory(() => {
    // The belt waits for the lift to join, for its first step, and then for it to finish.
    Exec.register("quick", idle())
    Exec.register("slow", Script { steps: [:sleep(50ms), :stdout("idle\n"), :sleep(1h)] })
    _ = run_command("new cell belt lift")
    belt = start_command("run cell belt -- quick")
    wait_until_joined("belt")
    (is_moved, operation) = (each(true, false), each(1..=300))
    (lift, had_finished) = sim.pause_at_file_operation(
      operation,
      1m,
      () => run_command("run cell lift --to belt=0s -- slow"),
      _ => {
        had_finished = has_file("belt.done")
        if is_moved {
          io.rename("cell", "other")
        } else {
          for path in all_files().keys() { remove_file(path) }
        }

        had_finished
      },
    )

    if operation == 300 { expect had_finished == true }  // So no kind of wait was left out.
    reason = if is_moved { "cell was moved or removed" } else { "cell was removed or emptied" }
    expect belt.wait_for_exit(1m) == 1
    expect belt.stderr().lines().first() == "instep: the run was stopped: {reason}"

    // If the lift hadn't joined yet, it's refused.
    expect lift.exit_code == 2 or lift.stderr.lines().first() == belt.stderr().lines().first()
  })
}
