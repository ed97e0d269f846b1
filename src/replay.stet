// Gives one controller, alone, the steps that a run recorded for it.
import ./controller { Controller, Fault, Program }
import ./protocol { Prompt, Reply, Step }
import ./record { Promises, Record }
import ./verdict { Verdict }

// How often we look whether the controller has closed its output.
const patience = 100ms

// The controller has ended by the time that this returns.
pub fn run(take record: Record, program: Program, ignores_logs: Bool) -> Verdict {
  var bench = Bench { program, controller: Controller(:after_output) }
  found = bench.play(edit record, ignores_logs)
  bench.controller.stop()
  found
}

// The program is started in its first step, so that's where a failure to start belongs.
type Bench { program: Program, controller: Controller, has_started: Bool = false }

fn Bench.play(edit self, edit record: Record, ignores_logs: Bool) -> Verdict {
  for agreed in 0..record.step_count {
    step = record.next_step()
    reply = @ask(step.prompt, record.promises) catch fault {
      return :failed(agreed + 1, step.prompt, fault)
    }

    if verdict.compare(take step.reply, reply, ignores_logs) is some(difference) {
      return :differs(agreed + 1, step.prompt, difference)
    }
  }

  var found = Verdict.as_recorded(record.step_count)
  if record.unanswered is some(prompt) {
    reply = @ask(prompt, record.promises) catch fault {
      return :failed(record.step_count + 1, prompt, fault)
    }

    found = :went_on(record.step_count, Step { prompt, reply })
  }

  @see_out() catch fault { return :failed_at_end(fault) }
  found
}

// Returns a reply that a run would have accepted.
fn Bench.ask(edit self, prompt: Prompt, promises: Promises) -> Reply {
  while not @has_started { @has_started = @controller.start(@program) }
  @controller.prompt(prompt)
  loop {
    reply = @controller.reply_within(patience) else continue
    promises.check(prompt.time, reply) catch breach {
      fail Fault { what: breach.describe(prompt.time) }
    }

    return reply
  }
}

fn Bench.see_out(edit self) {
  @controller.dismiss()
  while not @controller.exits_within(patience) {}
}
