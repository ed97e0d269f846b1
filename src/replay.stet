// Gives one controller, alone, the steps that a run recorded for it.
import ./controller { Controller, Fault, Program }
import ./protocol { Prompt, Reply, Step }
import ./record { Promises, Record }
import ./verdict { Verdict }

// How often we look whether the controller has closed its output.
const patience = 100ms

// The controller has ended by the time that this returns.
pub fn run(take record: Record, program: Program, ignores_logs: Bool) -> Verdict {
  var bench = Bench { program, controller: Controller(:after_output) }
  found = bench.play(edit record, ignores_logs)
  bench.controller.stop()
  found
}

// The program is started in its first step, so that's where a failure to start belongs.
type Bench { program: Program, controller: Controller, has_started: Bool = false }

spec fn all_have_agreed() -> Bool {
  Bench.ask never failed and verdict.compare never returned some(_)
}

fn Bench.play(edit self, edit record: Record, ignores_logs: Bool) -> Verdict {
  // The controller gets each recorded step in turn, then any unanswered one, and nothing else.
  claim never uses Controller.prompt except [Bench.ask]
  claim before Bench.ask(_, prompt, _) {
    if Bench.ask.calls.size < (old record).step_count {
      Record.next_step.calls.size == Bench.ask.calls.size + 1
        and last Record.next_step returned step
        and prompt == step.prompt
    } else {
      Bench.ask.calls.size == (old record).step_count and (old record).unanswered == prompt
    }
  }

  // Its reply is compared with that step's, and it gets no step after one that went wrong.
  claim before verdict.compare(recorded, replayed, drops_logs) {
    last Record.next_step returned step
      and last Bench.ask returned reply
      and recorded == step.reply
      and replayed == reply
      and drops_logs == ignores_logs
      and verdict.compare.calls.size + 1 == Bench.ask.calls.size
  }

  claim before Bench.ask(_, _, _) { all_have_agreed() }

  // So a verdict that names the last step given names the first that went wrong.
  claim if succeeds {
    match result {
      :as_recorded(steps) | :went_on(steps, _) => steps
          == (old record).step_count
          == verdict.compare.calls.size
        and all_have_agreed()
        and Bench.see_out returned _
      :differs(step, _, _) => step == Bench.ask.calls.size and verdict.compare returned some(_)
      :failed(step, _, _) => step == Bench.ask.calls.size and Bench.ask failed _
      :failed_at_end(_) => all_have_agreed() and Bench.see_out failed _
    }
  }

  for agreed in 0..record.step_count {
    step = record.next_step()
    reply = @ask(step.prompt, record.promises) catch fault {
      return :failed(agreed + 1, step.prompt, fault)
    }

    if verdict.compare(take step.reply, reply, ignores_logs) is some(difference) {
      return :differs(agreed + 1, step.prompt, difference)
    }
  }

  var found = Verdict.as_recorded(record.step_count)
  if record.unanswered is some(prompt) {
    reply = @ask(prompt, record.promises) catch fault {
      return :failed(record.step_count + 1, prompt, fault)
    }

    found = :went_on(record.step_count, Step { prompt, reply })
  }

  @see_out() catch fault { return :failed_at_end(fault) }
  found
}

// Returns a reply that a run would have accepted.
fn Bench.ask(edit self, prompt: Prompt, promises: Promises) -> Reply {
  claim before Controller.prompt(_, given) { given == prompt }
  claim Controller.prompt.calls.size <= 1
  claim if succeeds {
    Controller.prompt returned _
      and last Controller.reply_within returned some(reply)
      and result == reply
      and Promises.check(time: prompt.time, reply: result) returned _
  }

  while not @has_started { @has_started = @controller.start(@program) }
  @controller.prompt(prompt)
  loop {
    reply = @controller.reply_within(patience) else continue
    promises.check(prompt.time, reply) catch breach {
      fail Fault { what: breach.describe(prompt.time) }
    }

    return reply
  }
}

fn Bench.see_out(edit self) {
  @controller.dismiss()
  while not @controller.exits_within(patience) {}
}
