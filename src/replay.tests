// These tests run `instep replay` on a simulated machine.
import exec { Script }
import server/scenarios { CommandResult, run_command, start_command, wait, write_file }
import ./main

fn with_tool(scene: fn()) { scenarios.run(main.main, autostart: false, scene) }

const replies: List<Text> = ["send a 5 box\nidle\n", "log up\nwake 9\n", "idle\n"]

// A complete run of three steps, in which `a` sends a message to itself.
fn record_solo() {
  var journal = `{"name":"a","links":[{"to":"a","delay":5}]}` + "\n"
  for at, prompt in ["time 0\n", "time 5\nfrom a box\n", "time 9\n"] {
    journal.add("{prompt}go\n{replies[at]}")
  }

  _ = run_command("new cell a")
  write_file("cell/a.journal", journal)
  write_file("cell/a.done", "")
}

test "a crash belongs to the first step without a whole reply, however soon it comes"
    with scenarios {
  with_tool(() => {
    record_solo()
    whole = each(0..=3)
    written = replies[..whole].join("") + each("", "idle")
    Exec.register("plc", Script { code: 3, steps: [:stdout(written), :sleep(each(0s, 3s))] })
    place = [
      "in step 1, at 0.000000",
      "in step 2, at 0.000005",
      "in step 3, at 0.000009",
      "at the end",
    ][whole]
    given = if whole == 1 { "given: from a box\n" } else { "" }
    stdout = "a failed {place}: a's controller exited with code 3\n{given}"
    expect run_command("replay cell a -- plc") == CommandResult { exit_code: 1, stdout }
  })
}

test "a difference comes before a crash that follows it" with scenarios {
  with_tool(() => {
    record_solo()
    Exec.register("plc", Script { code: 3, steps: [:stdout(replies[0] + "log up\nidle\nHallo\n")] })
    stdout =
      "a differs in step 2, at 0.000005\ngiven: from a box\nrecorded: wake 9\nreplayed: idle\n"
    expect run_command("replay cell a -- plc") == CommandResult { exit_code: 1, stdout }
  })
}

test "whatever stops a run fails a replay, with the same reason" with scenarios {
  with_tool(() => {
    record_solo()
    output = each("", "Hallo\n", "wake 0\n", "send a 4 box\nidle\n", "send b 5 box\nidle\n")
    Exec.register("plc", Script { runnable: each(true, false), steps: [:stdout(output)] })
    _ = run_command("new again a")
    said = run_command("run again a --to a=5us -- plc").stderr
    reason = said.strip_prefix("instep: the run was stopped: ") else panic("it's stopped")
    expect run_command("replay cell a -- plc")
      == CommandResult { exit_code: 1, stdout: "a failed in step 1, at 0.000000: {reason}" }
  })
}

test "a replay is refused without a run, or for a name that isn't in it" with scenarios {
  with_tool(() => {
    record_solo()
    (words, reason) = each(
      ("cell c", "c isn't in this run, which has a"),
      ("other a", "other has no run in it: set one up with `instep new`"),
    )

    expect run_command("replay {words} -- plc")
      == CommandResult { exit_code: 2, stderr: "instep: {reason}\n" }
    expect Exec.calls.all(call => call[0] != "plc")
  })
}

test "there's no step to replay if someone never joined, or a loop was refused" with scenarios {
  with_tool(() => {
    _ = run_command("new two a b")
    joiners: List<Text> = each(["a"], ["a --to b=0s", "b --to a=0s"], ["a --to a=0s", "b"])
    _wrappers = joiners.map(words => start_command("run two {words} -- plc"))
    wait(1s)
    for name in ["a", "b"] {
      expect run_command("replay two {name} -- plc")
        == CommandResult { exit_code: 2, stderr: "instep: {name} has no step to replay\n" }
    }

    expect run_command("replay two c -- plc")
      == CommandResult { exit_code: 2, stderr: "instep: c isn't in this run, which has a, b\n" }
    expect Exec.calls.all(call => call[0] != "plc")
  })
}

test "the reply to an unanswered step is printed whole, unless the controller then misbehaves"
    with scenarios {
  with_tool(() => {
    Exec.register("faulty", Script { code: 3 })
    _ = run_command("new cell a")
    _ = run_command("run cell a --to a=5us -- faulty")
    (written, exit_code, stdout) = each(
      (
        "log on\nsend a 05 box\nwake 1\n",
        0,
        "a replied as recorded in 0 steps\na went on to step 1, at 0.000000\n"
          + "replayed: log on\nreplayed: send a 5 box\nreplayed: wake 1\n",
      ),
      (
        "idle\nidle\n",
        1,
        `a failed at the end: a's controller wrote "idle" after its last step` + "\n",
      ),
      (
        "wake 0\n",
        1,
        "a failed in step 1, at 0.000000: "
          + "a's controller asked at time 0 to wake at 0, which isn't later\n",
      ),
    )

    Exec.register("plc", Script { steps: [:sleep(1m), :stdout(written), :read_to_end] })
    replay = start_command("replay cell a --ignore-logs -- plc")
    expect replay.wait_for_exit(2m) == exit_code and replay.stdout() == stdout
  })
}
