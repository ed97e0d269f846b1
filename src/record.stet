// One member's steps, as a run's folder had them at one moment. They're checked when it's opened,
// and then read again one at a time, so that a long record takes no more memory than a short one.
import ./audit { Tally }
import ./done
import ./folder { Folder, Unusable }
import ./joining
import ./journal
import ./network { Declaration, Network, beyond }
import ./protocol { Prompt, Reply, Step }
import ./schedule { Turn, check_promises }
import ./snapshot { Snapshot }
import ./virtual_time { Time }

pub type Record {
  pub readonly promises: Promises,
  pub readonly step_count: Size,     // those that have a reply
  pub readonly unanswered: Prompt?,  // the step after those, if the record settles it
  reader: journal.Reader,
}

// Leaves out the steps after `until`. It fails if that leaves none to give.
pub fn open(folder: Folder, name: Str, until: Time) -> Record {
  if not folder.plan.has_member(name) {
    fail Unusable { why: joining.stranger_reason(folder, name) }
  }

  no_step = Unusable { why: "{name} has no step to replay" }
  marks = done.read_marks_to_replay(folder, name)
  var snapshot = Snapshot(folder, name)
  declaration = snapshot.declaration(name) else fail no_step
  promises = Promises(folder, declaration) catch _ { fail no_step }
  tally = count_steps(edit snapshot, name, promises, folder.plan.until, until)
  snapshot.rewind(name)
  unanswered = audit.check_replay(edit snapshot, marks, name, tally, until)
  if tally.steps == 0 and unanswered is none { fail no_step }
  Record { promises, step_count: tally.steps, unanswered, reader: snapshot.into_reader(name) }
}

// Call this `step_count` times.
pub fn Record.next_step(edit self) -> Step { @reader.next_step() else fail @reader.damaged() }

// What one member declared. The others have no links here, so their journals aren't needed.
pub type Promises { network: Network, member: Size }

fn Promises.new(folder: Folder, declaration: Declaration) -> Promises {
  proved require declaration.is_unambiguous()

  network = Network(folder.plan.names.map(name => {
    if name == declaration.name { declaration } else { Declaration { name, links: [] } }
  }))

  Promises { member: network.find(declaration.name) else panic("it's in the plan"), network }
}

pub fn Promises.check(self, time: Time, reply: Reply) {
  check_promises(@network, Turn { member: @member, time }, reply)
}

// Counts a member's steps up to `until`, and fails at one that no wrapper would have written in a
// run that's planned to go this far.
fn count_steps(
  edit snapshot: Snapshot,
  name: Str,
  promises: Promises,
  planned_end: Time,
  until: Time,
) -> Tally {
  var steps: Size = 0, reached = -1, wake = 0, end = planned_end
  while reached < until and snapshot.next_time(name) is some(time) {
    if time <= reached or time > min(wake, end) { fail snapshot.damaged(name) }
    if time > until { return Tally { steps, reaches_limit: true } }
    step = snapshot.next_step(name) else break
    if time < wake and step.prompt.inbox.is_empty() { fail snapshot.damaged(name) }
    promises.check(time, step.reply) catch _ { fail snapshot.damaged(name) }
    steps += 1
    reached = time
    wake = step.reply.wake() else beyond
    if step.reply.closing is :end { end = time }
  }

  reaches_limit = reached == min(until, end)
  Tally { steps, reaches_limit, breaks_off: not reaches_limit and snapshot.is_within_step(name) }
}
