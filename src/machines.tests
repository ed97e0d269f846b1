// Runs the model's controllers under real wrappers, on a simulated machine.
import io
import server/scenarios { HostProcess, start_command }
import ./main
import ./model
import ./network { Declaration, Link }
import ./protocol { Prompt }

// The controller `machine SEED NAME [TO DELAY]... [may-end]`, which acts as the model's does.
fn machine_main() -> u8 {
  words = Env.args().map(word => copy word.text())
  number = words.map(word => word.to_int() else 0)
  links = List.filled_by(words.size / 2 - 1, at => Link {
    to: words[2 * at + 2],
    delay: number[2 * at + 3],
  })

  may_end = words.last() == "may-end"
  var machine = model.machine_for(Declaration { name: words[1], links, may_end }, u8(number[0]))
  var prompt = Prompt { time: 0 }
  io.each_stdin_line(f: bytes => {
    line = bytes.utf8_lossy()
    if line.strip_prefix("time ") is some(time) {
      prompt = Prompt { time: time.to_int() else panic("a time") }
    } else if prompt.add_line(line) {
      io.write_stdout(machine.react(prompt).lines())
    }
  }) catch _ {
    return 1
  }

  0
}

pub fn with_factory(scene: fn()) {
  scenarios.run(main.main, autostart: false, other_programs: _ => machine_main(), scene)
}

pub fn machine_command(member: Declaration, seed: u8) -> Text {
  words = member.links.map(link => " {link.to} {link.delay}").join("")
  "machine {seed} {member.name}{words}{if member.may_end { " may-end" } else { "" }}"
}

pub fn start_machine(member: Declaration, seed: u8) -> HostProcess {
  options = member.links.map(link => " --to {link.to}={link.delay}us").join("")
    + if member.may_end { " --may-end" } else { "" }
  start_command("run cell {member.name}{options} -- {machine_command(member, seed)}")
}
