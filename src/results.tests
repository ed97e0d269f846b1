import exec { Script }
import io
import sim
import server/scenarios {
  CommandResult, read_file, remove_file, run_command, start_command, wait, write_file,
}
import ./helpers { all_files, has_file, replying, with_tool }

with scenarios

fn with_controllers(scene: fn()) {
  with_tool(() => {
    Exec.register("ready", replying("log ready\nidle\n"))
    scene()
  })
}

test "a trace and a report that were saved early are replaced" {
  with_controllers(() => {
    _ = run_command("new cell lift")
    for command in ["trace", "report"] {
      write_file("cell/{command}.txt", run_command("{command} cell").stdout)
    }

    expect run_command("run cell lift -- ready").exit_code == 0
    expect read_file("cell/trace.txt") == "0.000000 lift: ready\n"
    expect (read_file("cell/report.txt") else "").starts_with("The run is complete.")
  })
}

fn expect_current_results() {
  for command in ["trace", "report"] {
    expect read_file("cell/{command}.txt") == run_command("{command} cell").stdout
  }
}

test "however a run ends, its results replace any that were saved at any point of it" {
  run_as_written()
  set_time_limit(120s)
  with_controllers(() => {
    Exec.register("faulty", Script { code: 3 })
    (program, expected_code) = each(("ready", 0), ("faulty", 1))
    _ = run_command("new cell lift")
    operation = each(1..=150)
    (exit_code, was_over) = sim.pause_at_file_operation(
      operation,
      1m,
      () => run_command("run cell lift -- {program}").exit_code,
      _ => {
        if has_file("lift.done") or has_file("stopped") { return true }
        for name in ["trace", "report"] { write_file("cell/{name}.txt", "unfinished\n") }
        false
      },
    )

    if operation == 150 { expect was_over != false }  // So no point was left out.
    expect exit_code == expected_code
    expect_current_results()
  })
}

test "whatever has become of the results, the last wrapper to leave puts them right" {
  with_controllers(() => {
    Exec.register("slow", Script { steps: [:sleep(2s), :stdout("idle\n")] })
    _ = run_command("new cell belt lift")
    belt = start_command("run cell belt -- ready")
    lift = start_command("run cell lift -- slow")
    wait(1s)
    belt.signal(:stop)
    expect lift.wait_for_exit(1m) == 0
    first_receipt = read_file("cell/receipt")
    var is_untouched = true
    for path in ["cell/trace.txt", "cell/report.txt"] {
      fate = each("kept", "overwritten", "removed")
      if fate != "kept" { is_untouched = false }
      match fate {
        "overwritten" => write_file(path, "unfinished\n")
        "removed" => remove_file(path)
        else => {}
      }
    }

    wait(1m)
    belt.signal(:cont)
    expect belt.wait_for_exit(1m) == 0
    expect_current_results()

    // A long trace isn't written again without need.
    expect (read_file("cell/receipt") == first_receipt) == is_untouched
  })
}

const used = CommandResult {
  exit_code: 2,
  stderr: "instep: cell has been used, and holds one run: set up another with `instep new`\n",
}

fn expect_used(name: Str) {
  register_logger("unwanted")
  before = all_files()
  expect run_command("run cell {name} -- unwanted") == used
  expect all_files() == before and Exec.calls.all(call => call[0] != "unwanted")
}

test "a second run is refused, though the first one's journal is gone" {
  with_controllers(() => {
    Exec.register("faulty", Script { code: 3 })
    _ = run_command("new cell a")
    _ = run_command("run cell a -- {each("ready", "faulty")}")
    remove_file("cell/a.journal")
    if each(true, false) { remove_file("cell/a.done") }
    expect_used("a")
  })
}

// The results of a run in which each of these members logs this word.
fn trace_of(names: [Str], word: Str) -> Text {
  names.map(name => "0.000000 {name}: {word}\n").join("")
}

fn register_logger(word: Str) { Exec.register(word, replying("log {word}\nidle\n")) }

const left_behind: [Str] = [
  "a.journal", "b.journal", "a.done", "b.done", "stopped", "receipt", "trace.txt", "report.txt",
]

test "whatever is removed after a run, another is refused or gets its own results" {
  set_time_limit(120s)
  with_controllers(() => {
    register_logger("new")
    Exec.register("faulty", Script { code: 3, steps: [:sleep(50ms)] })
    _ = run_command("new cell a b")
    first = ["a -- ready", "b -- {each("ready", "faulty")}"].map(w => start_command("run cell {w}"))
    for wrapper in first { _ = wrapper.wait_for_exit(1m) }
    for name in left_behind {
      if has_file(name) and each(true, false) { remove_file("cell/{name}") }
    }

    if has_file("receipt") {
      for name in ["a", "b"] {
        if not has_file("{name}.journal") { expect_used(name) }
      }
    }

    second = ["a", "b"].map(name => start_command("run cell {name} -- new"))
    if second.all(wrapper => wrapper.wait_for_exit(1s) == 0) {
      expect read_file("cell/trace.txt") == trace_of(["a", "b"], "new")
      expect_current_results()
    }
  })
}

test "whenever another run's files turn up, a wrapper only succeeds with its own results" {
  run_as_written()
  set_time_limit(120s)
  with_controllers(() => {
    register_logger("new")
    for place in ["cell", "other"] { _ = run_command("new {place} a") }
    _ = run_command("run other a -- ready")
    (operation, count) = (each(1..=150), each(3, 4, 5))
    (exit_code, had_finished) = sim.pause_at_file_operation(
      operation,
      1m,
      () => run_command("run cell a -- new").exit_code,
      _ => {
        if has_file("a.done") { return true }

        // It's as if that run had been made here, and then some of its files removed.
        for name in ["receipt", "trace.txt", "report.txt", "a.done", "a.journal"][..count] {
          io.rename("other/{name}", "cell/{name}")
        }

        false
      },
    )

    if operation == 150 { expect had_finished != false }  // So no point was left out.
    if exit_code == 0 { expect read_file("cell/trace.txt") == trace_of(["a"], "new") }
  })
}

test "a late joiner of a stopped run is told why, the first time" {
  with_controllers(() => {
    _ = run_command("new cell a b c")
    (a, b) = (start_command("run cell a -- ready"), start_command("run cell b -- ready"))
    wait(1s)
    a.signal(:kill)
    expect b.wait_for_exit(1m) == 1

    // A receipt needn't say who has joined (see older.stet).
    if each(true, false) {
      write_file("cell/receipt", (read_file("cell/receipt") else "").cut_text("joined").0)
    }

    remove_file("cell/b.journal")
    expect_used("b")
    expect run_command("run cell c -- ready")
      == CommandResult { exit_code: 1, stderr: "instep: the run was stopped: a's wrapper died\n" }
    remove_file("cell/c.journal")
    for name in ["b", "c"] { expect_used(name) }
  })
}
