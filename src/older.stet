// An older build's done mark doesn't say how many steps its member took. But each step has a cause,
// which is the start, a wake or a message. So a lost one shows if its cause is still on record.
import ./agenda { Agenda }
import ./done { Marks }
import ./folder { Folder }
import ./network { beyond }
import ./protocol { Delivery, Step }
import ./snapshot { Snapshot }
import ./virtual_time { Time, max_time }

// Fails if a member with such a mark has lost a step.
pub fn check_uncounted(folder: Folder, marks: Marks) {
  uncounted: List<Text> =
    marks.filter_map((name, mark) => if mark.extent is none { name } else { none })
  var snapshot = Snapshot(folder, uncounted.first() else return)
  if first_to_lack_step(edit snapshot, uncounted, max_time) is some(name) {
    fail folder.damaged(name)
  }
}

// Of these finished members, returns the one whose journal is the first to lack a step that's due
// by `until`. It has to be the first, since that step may have ended the run.
pub fn first_to_lack_step(edit snapshot: Snapshot, finished: [Text], until: Time) -> Text? {
  var agendas = Map.of(finished, name => (name, Agenda()))
  var end = min(until, snapshot.folder.plan.until), heads = List<Head>()
  for name in copy snapshot.folder.plan.names {
    if snapshot.declaration(name) is none { continue }
    snapshot.rewind(name)
    heads.push(Head { name, step: snapshot.next_readable(name) })
  }

  loop {
    now = heads.filter_map(head => head.step?.prompt.time).min() else beyond
    (due, first) = try agendas.map((name, agenda) => (agenda.due(), name)).min()
    if due < now and due <= end { return first }
    if now > end { return none }

    // A message with no delay is posted before its receiver's step is crossed off.
    for head in heads {
      if head.step is some(step) and step.prompt.time == now {
        post(edit agendas, head.name, step, end)
      }
    }

    for edit head in heads {
      step = head.step else continue
      if step.prompt.time != now { continue }
      if edit agendas.get(head.name) is some(agenda) {
        agenda.cross_off(step.prompt.time, step.reply.wake())
      }

      if step.reply.closing is :end { end = step.prompt.time }
      head.step = snapshot.next_readable(head.name)
    }
  }
}

// The first step of a member's journal that hasn't been looked at.
data Head { name: Text, step: Step? }

fn post(edit agendas: Map<Text, Agenda>, from: Str, step: Step, end: Time) {
  for action in step.reply.actions {
    :send(message) = action else continue
    if message.arrival <= end and edit agendas.get(message.to) is some(agenda) {
      agenda.post(message.arrival, Delivery { from, text: "" })
    }
  }
}
