// These tests read the report of whole runs, in which some members finish before others.
import exec { Script }
import sim
import server/scenarios { HostProcess, read_file, run_command, start_command, wait }
import ./main

with scenarios

// Only the controllers take time.
fn with_exact_time(scene: fn()) {
  scenarios.run(main.main, autostart: false, () => {
    sim.set_max_delay(0ms)
    scene()
  })
}

// A controller that takes this long over each step. They're a millisecond apart from 0 on, and in
// each it sends to these neighbors for so many microseconds later.
fn ticking(work: [Duration], sends: [(Str, Int)] = []) -> Script {
  var script = Script {}
  for at, time in work {
    now = at * 1000
    messages = sends.map(((to, delay)) => "send {to} {now + delay} box\n").join("")
    ending = if at + 1 < work.size { "wake {now + 1000}\n" } else { "idle\n" }
    script.steps.append([:read_until("go\n"), :sleep(time), :stdout(messages + ending)])
  }

  script.steps.push(:read_to_end)
  script
}

fn start_member(name: Str, options: Str, script: Script) -> HostProcess {
  Exec.register(name, script)
  start_command("run cell {name} {options} -- {name}")
}

// Waits for a run to be completed, and returns the last line of its report.
fn verdict(wrappers: [HostProcess]) -> Text {
  for wrapper in wrappers { expect wrapper.wait_for_exit(1m) == 0 }
  report = run_command("report cell").stdout
  expect read_file("cell/report.txt") == report
  report.lines().last() else ""
}

// One of the times in a member's row of the report, to the nearest `unit`.
fn reported(name: Str, column: Size, unit: Duration) -> Int? {
  report = try read_file("cell/report.txt")
  row = try report.lines().first_where(line => line.starts_with("{name} "))
  seconds = try (try row.words().get(column)).trim_suffix("s").to_float()
  (seconds / unit.float_seconds()).round().to_int()
}

const waited_column = 5
const held_back_column = 6

test "a slow monitor is blamed, though nobody listens to it" {
  with_exact_time(() => {
    _ = run_command("new cell --until 20ms belt monitor")
    expect verdict([
      start_member("belt", "--to monitor=1ms", ticking([0s; 21], [("monitor", 1000)])),
      start_member("monitor", "", ticking([100ms; 21])),
    ]) == "monitor held the others back most: belt for 2.100s."
    expect reported("belt", waited_column, 1ms) == 2100
  })
}

test "the last to finish isn't blamed for the time that it was waiting too" {
  with_exact_time(() => {
    _ = run_command("new cell --until 20ms belt logger scanner")
    expect verdict([
      start_member("belt", "--to scanner=1ms", ticking([0s; 21], [("scanner", 1000)])),
      start_member("logger", "", ticking([0s; 21])),
      start_member("scanner", "--to logger=0s", ticking([100ms; 21], [("logger", 0)])),
    ]) == "scanner held the others back most: belt for 2.100s, logger for 2.100s."
    expect reported("scanner", held_back_column, 1ms) == 4200
    expect reported("logger", held_back_column, 1ms) == 0
  })
}

test "a wait at the end goes to the last to finish of those that were working" {
  with_exact_time(() => {
    _ = run_command("new cell {each("a b c", "c a b")}")
    wrappers = [("a", 0s), ("b", 1s), ("c", 2s)].map(((name, work)) => {
      start_member(name, "", ticking([work]))
    })

    expect verdict(wrappers) == "c held the others back most: a for 2.000s, b for 1.000s."
    expect reported("b", held_back_column, 1ms) == 0
  })
}

test "waiting for others to join isn't counted" {
  with_exact_time(() => {
    _ = run_command("new cell a b")
    early = start_member("a", "", ticking([0s]))
    wait(2s)
    expect verdict([early, start_member("b", "", ticking([0s]))]) == "Nobody held the others back."
  })
}
