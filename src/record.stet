// One member's steps, as a run's folder had them at one moment. They're checked when it's opened,
// and then read again one at a time, so that a long record takes no more memory than a short one.
import ./done { Mark }
import ./folder { Folder, Unusable }
import ./joining
import ./journal
import ./network { Declaration, Network, beyond }
import ./older
import ./protocol { Prompt, Reply, Step }
import ./schedule { Turn, check_promises }
import ./snapshot { Lost, Snapshot }
import ./virtual_time { Time }

pub type Record {
  pub readonly promises: Promises,
  pub readonly step_count: Size,     // those that have a reply
  pub readonly unanswered: Prompt?,  // the step after those, if the record settles it
  reader: journal.Reader,
}

// Leaves out the steps after `until`. It fails if that leaves none to give.
pub fn open(folder: Folder, name: Str, until: Time) -> Record {
  if not folder.plan.has_member(name) {
    fail Unusable { why: joining.stranger_reason(folder, name) }
  }

  no_step = Unusable { why: "{name} has no step to replay" }
  mark = done.read_mark(folder, name)
  var snapshot = Snapshot(folder, name)
  declaration = snapshot.declaration(name) else fail no_step
  promises = Promises(folder, declaration) catch _ { fail no_step }
  tally = count_steps(edit snapshot, name, promises, folder.plan.until, until)
  snapshot.rewind(name)

  if mark?.extent is some(all) and all.reached <= until and tally.steps != all.steps {
    fail snapshot.damaged(name)
  }

  // If the member's own journal shows that it has all the steps, the others are just a check on it.
  unanswered = snapshot.retrace(name, tally.steps, until) catch Lost(lost) {
    if not is_whole(edit snapshot, name, mark, tally, until) { fail snapshot.damaged(lost.member) }
    none
  }

  if (tally.reaches_limit or mark is not none) and unanswered is not none {
    fail snapshot.damaged(name)
  }

  if tally.steps == 0 and unanswered is none { fail no_step }
  Record { promises, step_count: tally.steps, unanswered, reader: snapshot.into_reader(name) }
}

// Says whether the steps that were counted are all that there are up to `until`, without retracing
// them.
fn is_whole(edit snapshot: Snapshot, name: Str, mark: Mark?, tally: Tally, until: Time) -> Bool {
  if mark is none { return tally.reaches_limit }
  all = mark?.extent
    else return not tally.breaks_off
      and older.first_to_lack_step(edit snapshot, [name], until) is none

  if all.reached <= until { return tally.steps == all.steps }

  // The journal may have been cut after `until`. But a gap before its last step could be anywhere.
  found = snapshot.measure(name)
  tally.reaches_limit and (found == all or found.reached < all.reached)
}

// Call this `step_count` times.
pub fn Record.next_step(edit self) -> Step { @reader.next_step() else fail @reader.damaged() }

// What one member declared. The others have no links here, so their journals aren't needed.
pub type Promises { network: Network, member: Size }

fn Promises.new(folder: Folder, declaration: Declaration) -> Promises {
  proved require declaration.is_unambiguous()

  network = Network(folder.plan.names.map(name => {
    if name == declaration.name { declaration } else { Declaration { name, links: [] } }
  }))

  Promises { member: network.find(declaration.name) else panic("it's in the plan"), network }
}

pub fn Promises.check(self, time: Time, reply: Reply) {
  check_promises(@network, Turn { member: @member, time }, reply)
}

// If a journal reaches the limit, no further step can come by `until` and within the run. If it
// breaks off, it ends before that, in a step that had been begun.
data Tally { steps: Size, reaches_limit: Bool, breaks_off: Bool = false }

// Counts a member's steps up to `until`, and fails at one that no wrapper would have written in a
// run that's planned to go this far.
fn count_steps(
  edit snapshot: Snapshot,
  name: Str,
  promises: Promises,
  planned_end: Time,
  until: Time,
) -> Tally {
  var steps: Size = 0, reached = -1, wake = 0, end = planned_end
  while reached < until and snapshot.next_time(name) is some(time) {
    if time <= reached or time > min(wake, end) { fail snapshot.damaged(name) }
    if time > until { return Tally { steps, reaches_limit: true } }
    step = snapshot.next_step(name) else break
    if time < wake and step.prompt.inbox.is_empty() { fail snapshot.damaged(name) }
    promises.check(time, step.reply) catch _ { fail snapshot.damaged(name) }
    steps += 1
    reached = time
    wake = step.reply.wake() else beyond
    if step.reply.closing is :end { end = time }
  }

  reaches_limit = reached == min(until, end)
  Tally { steps, reaches_limit, breaks_off: not reaches_limit and snapshot.is_within_step(name) }
}
