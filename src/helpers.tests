// What the tests of whole commands have in common. Their run's folder is `cell`, on a simulated
// machine.
import exec { Script }
import sim
import server/scenarios { HostProcess, main_host, read_file, run_command, start_command, wait }
import ./main
import ./protocol { Step }

with scenarios

pub fn with_tool(scene: fn()) { scenarios.run(main.main, autostart: false, scene) }

// Only the controllers take time, apart from 2 ms to notice a joiner or a controller's exit.
pub fn with_exact_time(scene: fn()) {
  with_tool(() => {
    sim.set_max_delay(0ms)
    scene()
  })
}

// A controller that writes all of its replies at once, and exits when its input ends.
pub fn replying(text: Str) -> Script { Script { steps: [:stdout(text), :read_to_end] } }

pub fn mute() -> Script { Script { steps: [:read_to_end] } }

pub fn idle() -> Script { replying("idle\n") }

pub fn idle_after(work: Duration) -> Script { Script { steps: [:sleep(work)] + idle().steps } }

// A controller that takes this long over each step. They're `period` microseconds apart from 0 on,
// and in each it sends to these neighbors for so many microseconds later.
pub fn ticking(work: [Duration], sends: [(Str, Int)] = [], period: Int = 1000) -> Script {
  var script = Script {}
  for at, time in work {
    now = at * period
    messages = sends.map(((to, delay)) => "send {to} {now + delay} box\n").join("")
    ending = if at + 1 < work.size { "wake {now + period}\n" } else { "idle\n" }
    script.steps.append([:read_until("go\n"), :sleep(time), :stdout(messages + ending)])
  }

  script.steps.push(:read_to_end)
  script
}

pub fn start_member(name: Str, options: Str, script: Script) -> HostProcess {
  Exec.register(name, script)
  start_command("run cell {name} {options} -- {name}")
}

pub fn expect_stop(wrappers: [HostProcess], reason: Str) {
  for wrapper in wrappers {
    expect wrapper.wait_for_exit(1m) == 1
    expect wrapper.stderr() == "instep: the run was stopped: {reason}\n"
  }
}

// Every file on the machine's disk, by its path.
pub fn all_files() -> Map<Text, List<u8>> {
  var files = Map<Text, List<u8>>()
  main_host().edit_disk(disk => { files = disk.files })

  // The fake keeps a removed file that's still open under a name that begins with NUL.
  files.retain((path, _) => path.get(0) != 0)
  files
}

pub fn has_file(name: Str) -> Bool { read_file("cell/{name}") is not none }

// `becomes_true` looks so seldom that it can miss a whole run.
pub fn wait_until_joined(name: Str) {
  deadline = Clock.monotonic() + 5s
  while not has_file("{name}.journal") {
    expect Clock.monotonic() < deadline
    wait(1ms)
  }
}

// These steps as a journal has them.
pub fn lines_of(steps: [Step]) -> Text {
  steps.map(step => step.prompt.lines() + step.reply.lines()).join("")
}

pub fn add_to_journal(name: Str, text: Str) {
  main_host().edit_disk(disk => disk.files.get_or_insert("cell/{name}.journal", []).extend(text))
}

pub fn journal_lines(name: Str) -> List<Text> {
  (read_file("cell/{name}.journal") else "").lines().map(line => copy line)
}

// A member's journal without its declaration and its real times.
pub fn published_steps(name: Str) -> Text {
  real_time: [Str] = ["busy", "waited", "stalled", "clock"]
  steps = journal_lines(name)[1..].filter(line => not real_time.has(line.cut(' ').0))
  steps.map(line => "{line}\n").join("")
}

// Waits for a run to be completed, and returns the last line of its report.
pub fn verdict(wrappers: [HostProcess]) -> Text {
  for wrapper in wrappers { expect wrapper.wait_for_exit(1m) == 0 }
  report = run_command("report cell").stdout
  expect read_file("cell/report.txt") == report
  report.lines().last() else ""
}

// One of the times in a member's row of the report, to the nearest `unit`.
pub fn reported(name: Str, column: Size, unit: Duration) -> Int? {
  report = run_command("report cell").stdout
  row = try report.lines().first_where(line => line.starts_with("{name} "))
  seconds = try (try row.words().get(column)).trim_suffix("s").to_float()
  (seconds / unit.float_seconds()).round().to_int()
}

pub const waited_column = 5
pub const held_back_column = 6
