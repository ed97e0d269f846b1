// instep keeps separately launched simulators on a common virtual clock. This file reads the
// command line, and turns each command's outcome into an exit code.
import cli
import io
import system
import ./audit { Audit }
import ./controller { Program }
import ./done { Mark }
import ./folder { Folder }
import ./journal
import ./network { Declaration, Link }
import ./peers
import ./plan { Name, NewNames, Plan }
import ./record
import ./replay
import ./report
import ./results
import ./trace
import ./virtual_time { max_time }
import ./wrapper

// Keeps separately launched simulators on a common virtual clock.
type Command =
  | new(folder: cli.File, names: NewNames, New)  // set up a folder for a run of these participants
  // run one participant's controller (put -- before PROGRAM)
  | run(folder: cli.File, name: Name, program: cli.Setting, arguments: List<Text>, Run)
  | trace(folder: cli.File)   // print the combined trace so far
  | report(folder: cli.File)  // show how far each has got, and which held the others back
  // give one controller its recorded steps, and compare its replies (put -- before PROGRAM)
  | replay(folder: cli.File, name: Name, program: cli.Setting, arguments: List<Text>, Replay)

data New {
  until: SimulatedTime?,  // the simulated time at which the run ends, if not when all are idle
}

data Run {
  to: List<(Name, SimulatedTime)>,  // a neighbor, and the shortest delay before it can be affected
  may_end: Bool,  // let the controller end the run, by answering a step with `end`
}

data Replay {
  until: SimulatedTime?,  // leave out the steps after this simulated time
  ignore_logs: Bool,      // compare the replies without their logs
}

type SimulatedTime = Duration
  where 0 <= it.micros() <= max_time, "has to be from 0s to 31,000 years"

Command is cli.Cli
New is cli.Cli { until as "--until TIME" }
Run is cli.Cli { to as "--to NAME=DELAY" }
Replay is cli.Cli { until as "--until TIME" }

// The exit code when a run was stopped before its end, or its results were lost.
const stopped: u8 = 1

// The exit code when a replayed controller differs or fails.
const not_as_recorded: u8 = 1

// The exit code when a command is refused, and has had no effect on any run.
const refused: u8 = 2

fn complain(exit_code: u8, message: Str) -> u8 {
  io.report(exit_code, "instep: {system.unquoted_line(message)}")
}

fn run(shared_folder: Folder, declaration: Declaration, program: Program) -> u8 {
  var exit_code: u8 = 0
  mark: Mark? = wrapper.take_part(shared_folder, declaration, program) catch peers.Stopped(stop) {
    exit_code = complain(stopped, "the run was stopped: {stop.reason}")
    none
  }

  results.save(shared_folder, declaration.name, mark) catch e {
    return complain(stopped, "the results can't be saved: {e}")
  }

  exit_code
}

fn print_replay(place: Path, name: Str, program: Program, options: Replay) -> u8 {
  // It changes nothing in the folder, and takes no lock that a wrapper could notice. What the
  // controller's own program does is up to that.
  claim never uses files except [files.read, controller.Controller.start]
  claim io.File.lock never called and io.Folder.lock never called

  steps = record.open(folder.open_to_read(place), name, options.until?.micros() else max_time)
  verdict = replay.run(steps, program, options.ignore_logs)
  io.with_stdout(add => add(verdict.lines(name)))
  if verdict.is_good() { 0 } else { not_as_recorded }
}

fn perform(command: Command) -> u8 {
  match command {
    :new(place, names, options) =>
      folder.create(place.path(), Plan { names, until: options.until?.micros() else max_time })
    :run(place, name, program, arguments, options) => {
      links = options.to.map(((to, delay)) => Link { to, delay: delay.micros() })
      return run(
        folder.open(place.path()),
        Declaration { name, links, may_end: options.may_end },
        Program { path: program.text(), arguments },
      )
    }
    :trace(place) => {
      shared_folder = folder.open(place.path())
      var audit = Audit(shared_folder, done.read_marks(shared_folder))
      io.with_stdout(add => trace.write(edit audit, add))
    }
    :report(place) => {
      shared_folder = folder.open(place.path())
      var audit = Audit(shared_folder, done.read_marks(shared_folder))
      text = report.of(edit audit)
      io.with_stdout(add => add(text))
    }
    :replay(place, name, program, arguments, options) =>
      return print_replay(place.path(), name, Program { path: program.text(), arguments }, options)
  }

  0
}

fn main() -> u8 {
  command = cli.read<Command>("instep") catch e { return cli.report(e) }
  perform(command) catch e {
    complain(refused, match e {
      folder.Unusable(unusable) => unusable.why
      journal.Damaged(damaged) => damaged.text()
      io.Error(error) => error.unquoted()
    })
  }
}
