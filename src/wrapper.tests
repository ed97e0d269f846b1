// These tests run several real wrappers at once on a simulated machine.
import exec { Script }
import sim
import server/scenarios { read_file, run_command, set_disk_fault, start_command, wait }
import ./helpers { expect_stop, idle, lines_of, published_steps, replying, start_member, with_tool }
import ./machines { factory, start_factory, start_machine, with_factory }
import ./model

with scenarios

test "wrappers take the steps that a central clock would" {
  with_factory(() => {
    seed = u8(each(0..3))
    for wrapper in start_factory(seed, "12us") { expect wrapper.wait_for_exit(1m) == 0 }
    for name, steps in model.simulate_centrally(factory(), seed, 12) {
      expect published_steps(name) == lines_of(steps)
    }
  })
}

test "the trace is the same however the wrappers are paused and scheduled" {
  set_time_limit(120s)
  with_factory(() => {
    sim.set_max_delay(1s)
    simulate(only: [], () => {
      for wrapper in start_factory(1, "4us") { expect wrapper.wait_for_exit(1h) == 0 }
    })

    order: [Str] = ["belt", "lift", "gripper", "arm"]
    expect read_file("cell/trace.txt") == model.trace(factory(), 1, 4, order)
  })
}

test "a loop with no delay is refused before any controller starts" {
  with_factory(() => {
    _ = run_command("new cell belt lift")
    belt = start_command("run cell belt --to lift=0s -- plc")
    lift = start_command("run cell lift --to belt=0s -- plc")
    for wrapper in [belt, lift] {
      expect wrapper.wait_for_exit(1m) == 1
      expect wrapper.stderr()
        == "instep: the run was stopped: a loop has no delay: belt -> lift -> belt\n"
    }

    expect Exec.calls.all(call => call[0] != "plc")
  })
}

test "a message that comes sooner than declared is never published" {
  with_factory(() => {
    Exec.register("plc", replying("send belt 4 early\nidle\n"))
    _ = run_command("new cell belt")
    result = run_command("run cell belt --to belt=5us -- plc")
    expect result.exit_code == 1 and published_steps("belt") == ""
    expect result.stderr.ends_with(
      "belt's controller sent to belt at time 0 for time 4, but declared a delay of 5 microseconds\n"
    )
  })
}

test "a long stray line is cut at 80 bytes, and never within a letter" {
  with_tool(() => {
    start = "x".repeat(79)
    (written, shown) = each(("x", "x"), ("xx", "x..."), ("ä", "..."))
    _ = run_command("new cell a")
    expect_stop(
      [start_member("a", "", replying("{start}{written}\n"))],
      "a's controller wrote \"{start}{shown}\", which isn't a send, log, wake or idle line in UTF-8",
    )
  })
}

test "a long wait is explained once, and stops nothing" {
  with_factory(() => {
    Exec.register("quick", idle())
    Exec.register("slow", Script { steps: [:sleep(12s), :stdout("idle\n"), :sleep(7s)] })
    _ = run_command("new cell belt lift")
    lift = start_command("run cell lift -- quick")
    wait(12s)
    belt = start_command("run cell belt --to lift=0s -- slow")
    expect belt.wait_for_exit(1m) == 0 and lift.wait_for_exit(1m) == 0
    expect lift.stderr().lines() == [
      "instep: lift is waiting for belt to join",
      "instep: lift is waiting for belt's step at time 0",
    ]
    expect belt.stderr().lines() == [
      "instep: belt is waiting for its controller's reply at time 0",
      "instep: belt is waiting for its controller to exit at the end of its input",
    ]
  })
}

test "a pause that outlasts the runtime's limit on a launch stops nothing" {
  with_factory(() => {
    Exec.register("plc", replying("log on\nidle\n"))
    _ = run_command("new cell belt lift")
    belt = start_command("run cell belt -- plc")
    lift = start_command("run cell lift -- plc")
    Exec.spawn.answer_next(:timed_out)
    for wrapper in [belt, lift] { _ = wrapper.wait_for_exit(5m) }
    expect read_file("cell/trace.txt") == "0.000000 belt: on\n0.000000 lift: on\n"
  })
}

test "no time limit ends a run, wherever it's paused and however often launches time out" {
  run_as_written()
  set_time_limit(120s)
  with_factory(() => {
    members = copy model.declare([(0, 1, 0), (1, 0, 1)])[..2]
    _ = run_command("new cell --until 1us lift belt")
    operation = each(1..=500)
    for _ in 0..operation % 4 { Exec.spawn.answer_next(:timed_out) }
    (exit_codes, pause) = sim.pause_at_file_operation(
      operation,
      2h,
      () => members.map(member => start_machine(member, 1)).map(one => one.wait_for_exit(3h)),
      _ => wait(1h),
    )

    if operation == 500 { expect pause is none }  // So no operation was left out.
    expect exit_codes.all(code => code == 0)
    expect read_file("cell/trace.txt") == model.trace(members, 1, 1, ["lift", "belt"])
  })
}

test "a full disk ends every wrapper, and leaves no trace that looks whole" {
  with_factory(() => {
    wrappers = start_factory(1, "1h")
    wait(300ms)
    set_disk_fault(:full)
    for wrapper in wrappers { expect wrapper.wait_for_exit(1m) == 1 }
    expect wrappers.any(wrapper => wrapper.stderr().contains("'s wrapper failed: cell/"))
    expect read_file("cell/trace.txt") is none
    expect run_command("trace cell").stdout.ends_with("\nunfinished\n")
  })
}
