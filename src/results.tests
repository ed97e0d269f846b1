import exec { Script }
import sim
import server/scenarios {
  CommandResult, main_host, read_file, remove_file, run_command, start_command, wait, write_file,
}
import ./main

with scenarios

fn with_controllers(scene: fn()) {
  scenarios.run(main.main, autostart: false, () => {
    Exec.register("ready", Script { steps: [:stdout("log ready\nidle\n"), :read_to_end] })
    scene()
  })
}

test "a trace and a report that were saved early are replaced" {
  with_controllers(() => {
    _ = run_command("new cell lift")
    for command in ["trace", "report"] {
      write_file("cell/{command}.txt", run_command("{command} cell").stdout)
    }

    expect run_command("run cell lift -- ready").exit_code == 0
    expect read_file("cell/trace.txt") == "0.000000 lift: ready\n"
    expect (read_file("cell/report.txt") else "").starts_with("The run is complete.")
  })
}

fn expect_current_results() {
  for command in ["trace", "report"] {
    expect read_file("cell/{command}.txt") == run_command("{command} cell").stdout
  }
}

fn has_file(name: Str) -> Bool { read_file("cell/{name}") is not none }

test "however a run ends, its results replace any that were saved at any point of it" {
  run_as_written()
  set_time_limit(120s)
  with_controllers(() => {
    Exec.register("faulty", Script { code: 3 })
    (program, expected_code) = each(("ready", 0), ("faulty", 1))
    _ = run_command("new cell lift")
    operation = each(1..=150)
    (exit_code, was_over) = sim.pause_at_file_operation(
      operation,
      1m,
      () => run_command("run cell lift -- {program}").exit_code,
      _ => {
        if has_file("lift.done") or has_file("stopped") { return true }
        for name in ["trace", "report"] { write_file("cell/{name}.txt", "unfinished\n") }
        false
      },
    )

    if operation == 150 { expect was_over != false }  // So no point was left out.
    expect exit_code == expected_code
    expect_current_results()
  })
}

test "whatever has become of the results, the last wrapper to leave puts them right" {
  with_controllers(() => {
    Exec.register("slow", Script { steps: [:sleep(2s), :stdout("idle\n")] })
    _ = run_command("new cell belt lift")
    belt = start_command("run cell belt -- ready")
    lift = start_command("run cell lift -- slow")
    wait(1s)
    belt.signal(:stop)
    expect lift.wait_for_exit(1m) == 0
    first_receipt = read_file("cell/receipt")
    var is_untouched = true
    for path in ["cell/trace.txt", "cell/report.txt"] {
      fate = each("kept", "overwritten", "removed")
      if fate != "kept" { is_untouched = false }
      match fate {
        "overwritten" => write_file(path, "unfinished\n")
        "removed" => remove_file(path)
        else => {}
      }
    }

    wait(1m)
    belt.signal(:cont)
    expect belt.wait_for_exit(1m) == 0
    expect_current_results()

    // A long trace isn't written again without need.
    expect (read_file("cell/receipt") == first_receipt) == is_untouched
  })
}

fn all_files() -> Map<Text, List<u8>> {
  var files = Map<Text, List<u8>>()
  main_host().edit_disk(disk => { files = disk.files })
  files
}

const used = CommandResult {
  exit_code: 2,
  stderr: "instep: cell has been used, and holds one run: set up another with `instep new`\n",
}

fn expect_used(name: Str) {
  before = all_files()
  expect run_command("run cell {name} -- unwanted") == used
  expect all_files() == before and Exec.calls.all(call => call[0] != "unwanted")
}

test "a second run is refused, though the first one's journal is gone" {
  with_controllers(() => {
    Exec.register("faulty", Script { code: 3 })
    Exec.register("unwanted", Script { steps: [:stdout("log new\nidle\n"), :read_to_end] })
    _ = run_command("new cell a")
    _ = run_command("run cell a -- {each("ready", "faulty")}")
    remove_file("cell/a.journal")
    if each(true, false) { remove_file("cell/a.done") }
    expect_used("a")
  })
}
