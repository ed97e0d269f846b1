// One member's steps, as a run's folder had them at one moment. They're checked when it's opened,
// and then read again one at a time, so that a long record takes no more memory than a short one.
import ./folder { Folder, Unusable }
import ./journal
import ./network { Declaration, Network, beyond }
import ./protocol { Prompt, Reply, Step }
import ./schedule { Turn, check_promises }
import ./virtual_time { Time }

pub type Record {
  pub readonly name: Text,
  pub readonly promises: Promises,
  pub readonly step_count: Size,  // those that have a reply
  reader: journal.Reader,
}

// Leaves out the steps after `until`. It fails if that leaves none to give.
pub fn open(folder: Folder, name: Str, until: Time) -> Record {
  if not folder.plan.names.any(member => member[..] == name) {
    fail Unusable { why: folder.stranger_reason(name) }
  }

  no_step = Unusable { why: "{name} has no step to replay" }
  (declaration, opened) = folder.open_journal(name) else fail no_step
  var reader = opened
  reader.ignore_additions()
  promises = Promises(folder, declaration) catch _ { fail no_step }
  step_count = count_steps(edit reader, promises, folder.plan.until, until)
  if step_count == 0 { fail no_step }
  reader.rewind()
  Record { name, promises, step_count, reader }
}

// Call this `step_count` times.
pub fn Record.next_step(edit self) -> Step { @reader.next_step() else fail @reader.damaged() }

// The delays that one member declared. The others have no links here, so their journals aren't
// needed.
pub type Promises { network: Network, member: Size }

fn Promises.new(folder: Folder, declaration: Declaration) -> Promises {
  network = Network(folder.plan.names.map(name => {
    if name == declaration.name { declaration } else { Declaration { name, links: [] } }
  }))

  Promises { member: network.find(declaration.name) else panic("it's in the plan"), network }
}

pub fn Promises.check(self, time: Time, reply: Reply) {
  check_promises(@network, Turn { member: @member, time }, reply)
}

// Counts a journal's steps up to `until`, and fails at one that no wrapper would have written.
fn count_steps(edit reader: journal.Reader, promises: Promises, end: Time, until: Time) -> Size {
  var count: Size = 0, reached = -1, wake = 0
  while reached < until and reader.next_time() is some(time) {
    if time <= reached or time > min(wake, end) { fail reader.damaged() }
    if time > until { break }
    step = reader.next_step() else break
    if time < wake and step.prompt.inbox.is_empty() { fail reader.damaged() }
    promises.check(time, step.reply) catch _ { fail reader.damaged() }
    count += 1
    reached = time
    wake = step.reply.wake else beyond
  }

  count
}
