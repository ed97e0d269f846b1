// These tests run `instep replay` on a simulated machine.
import exec { Script }
import io
import sim
import server/scenarios { CommandResult, read_file, run_command, start_command, wait, write_file }
import ./helpers { add_to_journal, has_file, journal_lines, replying, with_tool }
import ./machines { factory, machine_command, start_factory, with_factory }
import ./model

with scenarios

const replies: List<Text> = ["send a 5 box\nidle\n", "log up\nwake 9\n", "idle\n"]

// A complete run of three steps, in which `a` sends a message to itself.
fn record_solo() {
  var journal = `{"name":"a","links":[{"to":"a","delay":5}]}` + "\n"
  for at, prompt in ["time 0\n", "time 5\nfrom a box\n", "time 9\n"] {
    journal.add("{prompt}go\n{replies[at]}")
  }

  _ = run_command("new cell a")
  write_file("cell/a.journal", journal)
  write_file("cell/a.done", "")
}

test "a crash belongs to the first step without a whole reply, however soon it comes" {
  with_tool(() => {
    record_solo()
    whole = each(0..=3)
    written = replies[..whole].join("") + each("", "idle")
    Exec.register("plc", Script { code: 3, steps: [:stdout(written), :sleep(each(0s, 3s))] })
    place = [
      "in step 1, at 0.000000",
      "in step 2, at 0.000005",
      "in step 3, at 0.000009",
      "at the end",
    ][whole]
    given = if whole == 1 { "given: from a box\n" } else { "" }
    stdout = "a failed {place}: a's controller exited with code 3\n{given}"
    expect run_command("replay cell a -- plc") == CommandResult { exit_code: 1, stdout }
  })
}

test "a difference comes before a crash that follows it" {
  with_tool(() => {
    record_solo()
    Exec.register("plc", Script { code: 3, steps: [:stdout(replies[0] + "log up\nidle\nHallo\n")] })
    stdout =
      "a differs in step 2, at 0.000005\ngiven: from a box\nrecorded: wake 9\nreplayed: idle\n"
    expect run_command("replay cell a -- plc") == CommandResult { exit_code: 1, stdout }
  })
}

test "whatever stops a run fails a replay, with the same reason" {
  with_tool(() => {
    record_solo()
    output =
      each("", "Hallo\n", "wake 0\n", "end\n", "send a 4 box\nidle\n", "send b 5 box\nidle\n")
    Exec.register("plc", Script { runnable: each(true, false), steps: [:stdout(output)] })
    _ = run_command("new again a")
    said = run_command("run again a --to a=5us -- plc").stderr
    reason = said.strip_prefix("instep: the run was stopped: ") else panic("it's stopped")
    expect run_command("replay cell a -- plc")
      == CommandResult { exit_code: 1, stdout: "a failed in step 1, at 0.000000: {reason}" }
  })
}

test "a replay is refused without a run, or for a name that isn't in it" {
  with_tool(() => {
    record_solo()
    (words, reason) = each(
      ("cell c", "c isn't in this run, which has a"),
      ("other a", "other has no run in it: set one up with `instep new`"),
    )

    expect run_command("replay {words} -- plc")
      == CommandResult { exit_code: 2, stderr: "instep: {reason}\n" }
    expect Exec.calls.all(call => call[0] != "plc")
  })
}

test "there's no step to replay if someone never joined, or a loop was refused" {
  with_tool(() => {
    _ = run_command("new two a b")
    joiners: List<Text> = each(["a"], ["a --to b=0s", "b --to a=0s"], ["a --to a=0s", "b"])
    _wrappers = joiners.map(words => start_command("run two {words} -- plc"))
    wait(1s)
    for name in ["a", "b"] {
      expect run_command("replay two {name} -- plc")
        == CommandResult { exit_code: 2, stderr: "instep: {name} has no step to replay\n" }
    }

    expect run_command("replay two c -- plc")
      == CommandResult { exit_code: 2, stderr: "instep: c isn't in this run, which has a, b\n" }
    expect Exec.calls.all(call => call[0] != "plc")
  })
}

test "the reply to an unanswered step is printed whole, unless the controller then misbehaves" {
  with_tool(() => {
    Exec.register("faulty", Script { code: 3 })
    _ = run_command("new cell a")
    _ = run_command("run cell a --to a=5us -- faulty")
    (written, exit_code, stdout) = each(
      (
        "log on\nsend a 05 box\nwake 1\n",
        0,
        "a replied as recorded in 0 steps\na went on to step 1, at 0.000000\n"
          + "replayed: log on\nreplayed: send a 5 box\nreplayed: wake 1\n",
      ),
      (
        "idle\nidle\n",
        1,
        `a failed at the end: a's controller wrote "idle" after its last step` + "\n",
      ),
      (
        "wake 0\n",
        1,
        "a failed in step 1, at 0.000000: "
          + "a's controller asked at time 0 to wake at 0, which isn't later\n",
      ),
    )

    Exec.register("plc", Script { steps: [:sleep(1m), :stdout(written), :read_to_end] })
    replay = start_command("replay cell a --ignore-logs -- plc")
    expect replay.wait_for_exit(2m) == exit_code and replay.stdout() == stdout
  })
}

test "a replay may end in an unanswered step just if its run was allowed to" {
  with_tool(() => {
    Exec.register("faulty", Script { code: 3 })
    Exec.register("plc", replying("end\n"))
    refusal = `a's controller wrote "end", but wasn't run with --may-end`
    went_on = "a replied as recorded in 0 steps\na went on to step 1, at 0.000000\n"
    (option, expected) = each(
      ("--may-end", CommandResult { stdout: "{went_on}replayed: end\n" }),
      ("", CommandResult { exit_code: 1, stdout: "a failed in step 1, at 0.000000: {refusal}\n" }),
    )

    _ = run_command("new cell a")
    _ = run_command("run cell a {option} -- faulty")
    expect run_command("replay cell a -- plc") == expected
  })
}

const belt_joined = `{"name":"belt","links":[{"to":"lift","delay":0}]}` + "\n"
const lift_joined = `{"name":"lift","links":[]}` + "\n"

// Completes a run whose two members have joined.
fn pass_message(text: Str) {
  add_to_journal("belt", "time 0\ngo\nsend lift 0 {text}\nidle\n")
  add_to_journal("lift", "time 0\nfrom belt {text}\ngo\nlog {text}\nidle\n")
  for name in ["belt", "lift"] { write_file("cell/{name}.done", "") }
}

test "wherever a replay is paused while its run goes on, it finds no damage" {
  run_as_written()
  with_tool(() => {
    Exec.register("plc", Script { steps: [:read_until("box\ngo\n"), :stdout("log box\nidle\n")] })
    _ = run_command("new cell belt lift")
    add_to_journal("lift", lift_joined)
    had_joined = each(true, false)
    if had_joined { add_to_journal("belt", belt_joined) }
    operation = each(1..=100)
    (result, pause) = sim.pause_at_file_operation(
      operation,
      1m,
      () => run_command("replay cell lift -- plc"),
      _ => {
        if not had_joined { add_to_journal("belt", belt_joined) }
        pass_message("box")
      },
    )

    before = CommandResult { exit_code: 2, stderr: "instep: lift has no step to replay\n" }
    between = CommandResult {
      stdout: "lift replied as recorded in 0 steps\nlift went on to step 1, at 0.000000\n"
        + "given: from belt box\nreplayed: log box\nreplayed: idle\n",
    }

    after = CommandResult { stdout: "lift replied as recorded in 1 step\n" }
    expect [before, between, after].has(result)
    if operation == 1 { expect result == after }
    if operation == 100 { expect pause is none and result == before }  // So none was left out.
  })
}

fn record_pair(text: Str) {
  write_file("cell/plan.json", `{"names":["belt","lift"],"until":9}`)
  add_to_journal("belt", belt_joined)
  add_to_journal("lift", lift_joined)
  pass_message(text)
}

test "whenever its folder is used for another run, a replay doesn't mix the two" {
  run_as_written()
  with_tool(() => {
    Exec.register("plc", Script { steps: [:stdout("idle\n")] })
    record_pair("box")
    operation = each(1..=100)
    (result, pause) = sim.pause_at_file_operation(
      operation,
      1m,
      () => run_command("replay cell lift --ignore-logs -- plc"),
      _ => {
        for file in ["plan.json", "belt.journal", "lift.journal", "belt.done", "lift.done"] {
          io.remove("cell/{file}")
        }

        record_pair("crate")
      },
    )

    if operation == 100 { expect pause is none and result.exit_code == 0 }  // So none was left out.
    expect result == CommandResult { stdout: "lift replied as recorded in 1 step\n" }
      or result == CommandResult { exit_code: 2, stderr: "instep: cell was removed or emptied\n" }
  })
}

test "replays agree with a run that's still going, and don't change it" {
  set_time_limit(120s)
  with_factory(() => {
    wrappers = start_factory(1, "20us")
    while not journal_lines("arm").has("go") { expect wrappers[0].wait_for_exit(1ms) is none }
    wait(each(0..5) * 3ms)
    expect not has_file("arm.done")
    replays = factory().map(member => {
      start_command("replay cell {member.name} -- {machine_command(member, 1)}")
    })

    for process in wrappers + replays { expect process.wait_for_exit(1m) == 0 }
    order: [Str] = ["belt", "lift", "gripper", "arm"]
    expect read_file("cell/trace.txt") == model.trace(factory(), 1, 20, order)
  })
}
