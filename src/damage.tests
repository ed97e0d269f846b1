// These tests damage the files of whole runs, and see what the commands make of them.
import exec { Script }
import sim
import server/scenarios {
  CommandResult, HostProcess, main_host, read_file, remove_file, run_command, start_command, wait,
  write_file,
}
import ./helpers {
  all_files, expect_stop, has_file, lines_of, published_steps, replying, with_tool,
}
import ./machines { machine_command, start_machine, with_factory }
import ./model { Member, SmallDelay }
import ./network { Declaration }
import ./protocol { Step }

with scenarios

const run_end = 8

type Moment = Int where 0 <= it <= run_end + 1

// A number picks one of the journal's steps.
type Damage = intact | removed | cut_at(u8) | garbled_at(u8) | without(u8)

fn complete_run(members: [Declaration], seed: u8) -> Map<Text, List<Step>> {
  expect run_command("new cell --until {run_end}us {model.names.join(" ")}").exit_code == 0
  for wrapper in members.map(member => start_machine(member, seed)) {
    expect wrapper.wait_for_exit(1m) == 0
  }

  model.simulate_centrally(members, seed, run_end)
}

// Leaves just the time in each mark (see older.stet).
fn remove_counts_from_marks() {
  for name in model.names {
    path = "cell/{name}.done"
    write_file(path, (read_file(path) else "").cut(' ').0 + "\n")
  }
}

// Returns the time of the first step that the journal has lost.
fn apply(damage: Damage, name: Str, steps: [Step]) -> Int? {
  path = "cell/{name}.journal"
  pick = match damage {
    :intact => return none
    :removed => {
      remove_file(path)
      return 0
    }
    :cut_at(at) | :garbled_at(at) | :without(at) => Int(at) % steps.size
  }

  lost = steps[pick]
  (before, after) = (read_file(path) else "").cut_text(lines_of([lost]))
  rest = after else panic("the step was recorded")
  write_file(path, match damage {
    :garbled_at(_) => "{before}Hallo\n{rest}"
    :without(_) => "{before}{rest}"
    else => copy before
  })

  lost.prompt.time
}

fn names_one_of(result: CommandResult, damaged: Map<Text, Int>) -> Bool {
  result.exit_code == 2
    and result.stdout == ""
    and damaged.any((name, _) => result.stderr == "instep: cell/{name}.journal is damaged\n")
}

// Returns the members whose journals were damaged, with the time of the first step that each lost.
fn apply_all(damages: [Damage], whole_run: Map<Text, List<Step>>) -> Map<Text, Int> {
  var damaged = Map<Text, Int>()
  for at, name in model.names {
    damaged[name] = apply(damages[at], name, whole_run[name]) else continue
  }

  damaged
}

fn replay(member: Declaration, seed: u8, until: Moment) -> CommandResult {
  run_command("replay cell {member.name} --until {until}us -- {machine_command(member, seed)}")
}

fn as_recorded(name: Str, steps: [Step], until: Moment) -> CommandResult {
  count = steps.count(step => step.prompt.time <= until)
  CommandResult { stdout: "{name} replied as recorded in {count.with_noun("step", "steps")}\n" }
}

test "however a complete run is damaged, a replay gives all of the steps or is refused" (
  links: List<(Member, Member, SmallDelay)>,
  enders: List<Member>,
  seed: u8,
  damages: [Damage; 4],
  until: Moment,
) {
  set_time_limit(120s)
  with_factory(() => {
    members = model.with_enders(model.loopless(links), enders.first_items(1))
    whole_run = complete_run(members, seed)
    damaged = apply_all(damages, whole_run)
    for member in members {
      name = member.name
      result = replay(member, seed, until)
      is_whole = result == as_recorded(name, whole_run[name], until)
      expect is_whole or names_one_of(result, damaged)

      // Damage is harmless if it's all after `until` and in this journal, or all in the others. But
      // a step that's gone from the middle of another's contradicts this one.
      if damaged.all((other, time) => other[..] == name and time > until)
          and damages.all(damage => damage is not :garbled_at(_)) {
        expect is_whole
      }

      if not damaged.has(name) and damages.all(damage => damage is not :without(_)) {
        expect is_whole
      }
    }
  })
}

test "however a finished member's journal is damaged, there's no trace or report" (
  links: List<(Member, Member, SmallDelay)>,
  enders: List<Member>,
  seed: u8,
  damages: [Damage; 4],
  is_stopped: Bool,
  is_uncounted: Bool,
) {
  set_time_limit(120s)
  with_factory(() => {
    members = model.with_enders(model.loopless(links), enders.first_items(1))
    whole_run = complete_run(members, seed)
    if is_uncounted { remove_counts_from_marks() }
    if is_stopped { write_file("cell/stopped", "a reason\n") }
    commands: [Str] = ["trace cell", "report cell"]
    for command in commands { expect run_command(command).exit_code == 0 }

    damaged = apply_all(damages, whole_run)
    if damaged.is_empty() { return }
    for command in commands { expect names_one_of(run_command(command), damaged) }
  })
}

// The belt sends a box in each of its two steps, and finishes long before the lift.
fn set_up_pair() {
  boxes = "send lift 1 box\nwake 1\nsend lift 2 box\nidle\n"
  Exec.register("belt", replying(boxes))
  Exec.register("lift", Script {
    steps: [:sleep(150ms), :stdout("idle\n".repeat(3)), :read_to_end],
  })

  _ = run_command("new cell belt lift")
}

fn start_belt() -> HostProcess { start_command("run cell belt --to lift=1us -- belt") }
fn start_lift() -> HostProcess { start_command("run cell lift -- lift") }

// Removes the belt's journal, or cuts it in place before its last step.
fn damage_belt(is_removed: Bool) {
  if is_removed { return remove_file("cell/belt.journal") }
  size = (read_file("cell/belt.journal") else "").cut_text("time 1\n").0.size
  main_host().edit_disk(disk => disk.files["cell/belt.journal"].truncate(size))
}

fn names_belt(wrapper: HostProcess) -> Bool {
  wrapper.wait_for_exit(1m) == 1 and wrapper.stderr().contains("cell/belt.journal")
}

test "whenever a finished member loses a step, the results are whole or the wrappers name it" {
  run_as_written()
  set_time_limit(120s)
  with_factory(() => {
    set_up_pair()
    (is_removed, operation) = (each(true, false), each(1..=500))
    (wrappers, moment) = sim.pause_at_file_operation(
      operation,
      1m,
      () => {
        started = [start_belt(), start_lift()]
        for wrapper in started { _ = wrapper.wait_for_exit(10s) }
        started
      },
      _ => {
        if not has_file("belt.done") { return none }
        damage_belt(is_removed)
        (has_file("lift.done"), has_file("receipt"))
      },
    )

    if operation == 500 { expect moment is none }  // So no operation was left out.
    some(some((was_complete, was_saved))) = moment else return

    // Once the journals have been read for the results, it's too late to matter.
    if was_saved or (was_complete and has_file("trace.txt")) {
      expect (read_file("cell/trace.txt") else "").lines().size == 4
      for wrapper in wrappers { expect wrapper.wait_for_exit(1m) == 0 }
    } else {
      expect wrappers.all(names_belt) and not has_file("trace.txt") and not has_file("report.txt")
    }
  })
}

test "a wrapper doesn't wait for steps that a finished member has lost" {
  with_factory(() => {
    set_up_pair()
    lift = start_lift()
    wait(1s)
    lift.signal(:stop)
    belt = start_belt()
    wait(1s)
    belt.signal(:kill)
    damage_belt(each(true, false))
    lift.signal(:cont)
    expect names_belt(lift) and not has_file("trace.txt")
  })
}

test "if the marks don't count the steps, a replay finds any lost step whose cause is on record" (
  links: List<(Member, Member, SmallDelay)>,
  seed: u8,
  damages: [Damage; 4],
  until: Moment,
) {
  set_time_limit(120s)
  with_factory(() => {
    members = model.loopless(links)
    whole_run = complete_run(members, seed)
    remove_counts_from_marks()
    damaged = apply_all(damages, whole_run)
    for member in members {
      name = member.name
      result = replay(member, seed, until)
      is_whole = result == as_recorded(name, whole_run[name], until)
      if not damaged.has(name) and damages.all(damage => damage is not :without(_)) {
        expect is_whole
      }

      senders = members.filter(other => other.links.any(link => link.to == name))
      if senders.all(sender => sender.name == name or not damaged.has(sender.name)) {
        expect is_whole or names_one_of(result, damaged)
      }
    }
  })
}

test "a journal that no wrapper would have written stops the run, and reaches no controller" {
  with_factory(() => {
    declared = `{"name":"belt","links":[{"to":"lift","delay":5}]}` + "\n"
    forged = each(
      "",
      declared.replace("belt", "lift"),
      declared.replace("lift", "arm"),
      declared + "time 1\ngo\nsend lift 9 forged\nidle\n",
      declared + "time 0\nfrom lift box\ngo\nsend lift 9 forged\nidle\n",
      declared + "time 0\ngo\nsend lift 9 forged\nsend lift 4 early\nidle\n",
    )

    Exec.register("plc", replying("idle\nidle\n"))
    _ = run_command("new cell belt lift")
    write_file("cell/belt.journal", forged)
    write_file("cell/belt.done", "")
    result = run_command("run cell lift -- plc")
    expect result.exit_code == 1 and not published_steps("lift").contains("from belt")

    // Without its declaration or its first step, there can't be a trace either.
    damaged = "cell/belt.journal is damaged\n"
    unsaved = if forged.starts_with(declared + "time 0") {
      ""
    } else {
      "instep: the results can't be saved: {damaged}"
    }

    expect result.stderr == "instep: the run was stopped: lift found that {damaged}{unsaved}"
  })
}

test "an end in the journal of one that may not end the run is damage" {
  with_factory(() => {
    Exec.register("plc", replying("wake 9\n"))
    _ = run_command("new cell belt lift")
    declared = `{"name":"belt","links":[{"to":"lift","delay":5}]}`
    write_file("cell/belt.journal", "{declared}\ntime 0\ngo\nend\n")
    write_file("cell/belt.done", "")
    lift = start_command("run cell lift -- plc")
    expect_stop([lift], "lift found that cell/belt.journal is damaged")
  })
}

test "every command refuses a damaged plan, and adds nothing to its folder" {
  with_tool(() => {
    _ = run_command("new c a")
    write_file("c/plan.json", "Hallo\n")
    expect run_command(each("run c a -- plc", "trace c", "report c", "replay c a -- plc"))
      == CommandResult { exit_code: 2, stderr: "instep: c/plan.json is damaged\n" }
    expect all_files().keys() == ["c/plan.json"]
  })
}
