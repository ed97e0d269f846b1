// These tests damage the journals of whole runs, and see what the commands make of them.
import server/scenarios { CommandResult, read_file, remove_file, run_command, write_file }
import ./machines { machine_command, start_machine, with_factory }
import ./model { Member, SmallDelay }
import ./network { Declaration }
import ./protocol { Step }

with scenarios

const run_end = 8

type Moment = Int where 0 <= it <= run_end + 1

// A number picks one of the journal's steps.
type Damage = intact | removed | cut_at(u8) | garbled_at(u8) | without(u8)

fn complete_run(members: [Declaration], seed: u8) -> Map<Text, List<Step>> {
  expect run_command("new cell --until {run_end}us {model.names.join(" ")}").exit_code == 0
  for wrapper in members.map(member => start_machine(member, seed)) {
    expect wrapper.wait_for_exit(1m) == 0
  }

  model.simulate_centrally(members, seed, run_end)
}

// Returns the time of the first step that the journal has lost.
fn apply(damage: Damage, name: Str, steps: [Step]) -> Int? {
  path = "cell/{name}.journal"
  pick = match damage {
    :intact => return none
    :removed => {
      remove_file(path)
      return 0
    }
    :cut_at(at) | :garbled_at(at) | :without(at) => Int(at) % steps.size
  }

  lost = steps[pick]
  (before, after) = (read_file(path) else "").cut_text(lost.prompt.lines() + lost.reply.lines())
  rest = after else panic("the step was recorded")
  write_file(path, match damage {
    :garbled_at(_) => "{before}Hallo\n{rest}"
    :without(_) => "{before}{rest}"
    else => copy before
  })

  lost.prompt.time
}

fn names_one_of(result: CommandResult, damaged: Map<Text, Int>) -> Bool {
  result.exit_code == 2
    and damaged.any((name, _) => result.stderr == "instep: cell/{name}.journal is damaged\n")
}

// Returns the members whose journals were damaged, with the time of the first step that each lost.
fn apply_all(damages: [Damage], whole_run: Map<Text, List<Step>>) -> Map<Text, Int> {
  var damaged = Map<Text, Int>()
  for at, name in model.names {
    damaged[name] = apply(damages[at], name, whole_run[name]) else continue
  }

  damaged
}

test "however a complete run is damaged, a replay gives all of the steps or is refused" (
  links: List<(Member, Member, SmallDelay)>,
  enders: List<Member>,
  seed: u8,
  damages: [Damage; 4],
  until: Moment,
) {
  set_time_limit(120s)
  with_factory(() => {
    members = model.with_enders(model.loopless(links), enders.first_items(1))
    whole_run = complete_run(members, seed)
    damaged = apply_all(damages, whole_run)
    for member in members {
      name = member.name
      result =
        run_command("replay cell {name} --until {until}us -- {machine_command(member, seed)}")
      count = whole_run[name].count(step => step.prompt.time <= until).with_noun("step", "steps")
      is_whole = result == CommandResult { stdout: "{name} replied as recorded in {count}\n" }
      expect is_whole or (names_one_of(result, damaged) and result.stdout == "")

      // Damage is harmless if it's all after `until` and in this journal, or all in the others. But
      // a step that's gone from the middle of another's contradicts this one.
      if damaged.all((other, time) => other[..] == name and time > until)
          and damages.all(damage => damage is not :garbled_at(_)) {
        expect is_whole
      }

      if not damaged.has(name) and damages.all(damage => damage is not :without(_)) {
        expect is_whole
      }
    }
  })
}
