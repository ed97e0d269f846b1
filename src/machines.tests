// Runs the model's controllers under real wrappers, on a simulated machine.
import io
import server/scenarios { HostProcess, run_command, start_command, wait }
import ./helpers { wait_until_joined }
import ./main
import ./model { Member }
import ./network { Declaration, Link }
import ./protocol { Prompt }

// The controller `machine SEED NAME [TO DELAY]... [may-end]`, which acts as the model's does.
fn machine_main() -> u8 {
  words = Env.args().map(word => copy word.text())
  number = words.map(word => word.to_int() else 0)
  links = List.filled_by(words.size / 2 - 1, at => Link {
    to: words[2 * at + 2],
    delay: number[2 * at + 3],
  })

  may_end = words.last() == "may-end"
  var machine = model.machine_for(Declaration { name: words[1], links, may_end }, u8(number[0]))
  var prompt = Prompt { time: 0 }
  io.each_stdin_line(f: bytes => {
    line = bytes.utf8_lossy()
    if line.strip_prefix("time ") is some(time) {
      prompt = Prompt { time: time.to_int() else panic("a time") }
    } else if prompt.add_line(line) {
      io.write_stdout(machine.react(prompt).lines())
    }
  }) catch _ {
    return 1
  }

  0
}

pub fn with_factory(scene: fn()) {
  scenarios.run(main.main, autostart: false, other_programs: _ => machine_main(), scene)
}

pub fn machine_command(member: Declaration, seed: u8) -> Text {
  words = member.links.map(link => " {link.to} {link.delay}").join("")
  "machine {seed} {member.name}{words}{if member.may_end { " may-end" } else { "" }}"
}

pub fn start_machine(member: Declaration, seed: u8) -> HostProcess {
  options = member.links.map(link => " --to {link.to}={link.delay}us").join("")
    + if member.may_end { " --may-end" } else { "" }
  start_command("run cell {member.name}{options} -- {machine_command(member, seed)}")
}

// A loop of three, one of whose links has no delay, and a fourth member that only listens.
pub fn factory() -> List<Declaration> {
  model.declare([(1, 0, 0), (0, 2, 2), (2, 1, 1), (0, 1, 3), (2, 3, 0)])
}

pub fn start_factory(seed: u8, until: Str) -> List<HostProcess> {
  expect run_command("new cell --until {until} {model.names.join(" ")}").exit_code == 0
  factory().map(member => start_machine(member, seed))
}

// Starts a run that ends at 5 microseconds, and pauses one wrapper at some moment of it.
pub fn start_and_pause(
  members: [Declaration],
  seed: u8,
  victim: Member,
  moment: u8,
) -> List<HostProcess> {
  expect run_command("new cell --until 5us {model.names.join(" ")}").exit_code == 0
  wrappers = members.map(member => start_machine(member, seed))
  wait_until_joined(model.names[victim])
  wait(Int(moment) * 500us)
  wrappers[victim].signal(:stop)
  wrappers
}
