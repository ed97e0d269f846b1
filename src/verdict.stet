// What a replay finds, and how that's put into words.
import ./controller { Fault }
import ./protocol { Prompt, Reply, Step }
import ./virtual_time { in_seconds }

// Steps count from 1.
pub type Verdict =
  | as_recorded(steps: Size)
  | went_on(steps: Size, Step)  // Those were as recorded, and this one had no recorded reply.
  | differs(step: Size, Prompt, Difference)
  | failed(step: Size, Prompt, Fault)
  | failed_at_end(Fault)

// The line of each reply at which they first differ.
pub data Difference { recorded: Text, replayed: Text }

pub spec fn agree(a: Reply, b: Reply, ignores_logs: Bool) -> Bool {
  a.closing == b.closing
    and if ignores_logs {
      a.actions.filter(action => action is not :log(_))
        == b.actions.filter(action => action is not :log(_))
    } else {
      a.actions == b.actions
    }
}

pub fn compare(take recorded: Reply, take replayed: Reply, ignores_logs: Bool) -> Difference? {
  claim (result is none) == agree(old recorded, old replayed, ignores_logs)

  if ignores_logs {
    recorded.actions.retain(action => action is :send(_))
    replayed.actions.retain(action => action is :send(_))
  }

  at = try first_difference(recorded, replayed)
  Difference { recorded: recorded.line(at), replayed: replayed.line(at) }
}

// Returns how many lines the replies have in common before one that differs.
fn first_difference(a: Reply, b: Reply) -> Size? {
  claim (result is none) == (a == b)
  claim if result is some(at) {
    at <= min(a.actions.size, b.actions.size)
      and a.actions[..at] == b.actions[..at]
      and (a.actions.get(at) != b.actions.get(at) or at == a.actions.size == b.actions.size)
  }

  for at, action in a.actions {
    if b.actions.get(at) != action { return at }
  }

  if b.actions.size > a.actions.size or a.closing != b.closing { a.actions.size } else { none }
}

pub fn Verdict.is_good(self) -> Bool { self is :as_recorded(_) | :went_on(_, _) }

pub fn Verdict.lines(self, name: Str) -> Text {
  match self {
    :as_recorded(steps) => agreement(name, steps)
    :went_on(steps, next) => {
      var lines = agreement(name, steps)
      lines.add("{name} went on to {place(steps + 1, next.prompt)}\n{given(next.prompt)}")
      for at in 0..=next.reply.actions.size { lines.add("replayed: {next.reply.line(at)}") }
      lines
    }
    :differs(step, prompt, difference) => "{name} differs in {place(step, prompt)}\n{given(prompt)}"
      + "recorded: {difference.recorded}replayed: {difference.replayed}"
    :failed(step, prompt, fault) =>
      "{name} failed in {place(step, prompt)}: {fault.reason(name)}\n{given(prompt)}"
    :failed_at_end(fault) => "{name} failed at the end: {fault.reason(name)}\n"
  }
}

// `with_noun` would put commas in the number.
fn agreement(name: Str, steps: Int) -> Text {
  "{name} replied as recorded in {steps} {if steps == 1 { "step" } else { "steps" }}\n"
}

fn place(step: Int, prompt: Prompt) -> Text { "step {step}, at {in_seconds(prompt.time)}" }

fn given(prompt: Prompt) -> Text {
  var lines = ""
  for delivery in prompt.inbox { lines.add("given: {delivery.line()}") }
  lines
}
