// The formats that older builds wrote, all of which still have to open. The other modules are
// written for today's formats, and turn to this one when they meet something else.
//
// Each row names the commit that brought in today's format.
//
//     plan.json  963bd31  A name may have over 200 bytes, which `Plan` still allows.
//     a journal  d15c29e  Its declaration has no `may_end`, which defaults to false.
//     a journal  81c9dc0  It has no stalls or clocks, so its waits stay as they were put down.
//     a journal  5778640  A stall doesn't name the awaited member. The wrapper moved the blame
//                         itself, with an `excused` line that takes back a `waited` one.
//     NAME.done  81c9dc0  It's empty, so the member has no wait at the end.
//     NAME.done  bbb0b05  It has the time, but doesn't count the steps.
//     receipt    0a64582  It has no `joined` line, and no lines for the done marks.
import ./agenda { Agenda }
import ./audit { Tally }
import ./chain { Member }
import ./done { Mark, Marks }
import ./folder { Folder }
import ./network { beyond }
import ./protocol { Delivery, Step, first_word }
import ./snapshot { Snapshot }
import ./timesheet { Instant, Line, Stall }
import ./virtual_time { Time, max_time }

// Reads an `excused` line or a stall without a name. It's none for any other line.
pub fn parse_time_line(word: Str, rest: Str) -> Line? {
  match word {
    "excused" => {
      (awaited, micros) = first_word(rest)
      :waited(awaited, (try virtual_time.parse(micros)) * -1us)
    }
    "stalled" => {
      (from, to) = first_word(rest)
      :stalled(Stall { interval: try timesheet.parse_interval(from, to), awaited: none })
    }
    else => none
  }
}

// Returns the position of the member whose step ended a stall without a name. That's taken to be
// the last to step of those that were working, and for choice one that the waiter is known to need.
pub fn guess_awaited(members: [Member], waiter: Member, now: Instant) -> Int {
  own = waiter.timeline
  members.find_max_by(other => {
    is_working = other.timeline.name != own.name and other.blames(now) is none
    (is_working, own.waits.has(other.timeline.name), other.next_instant())
  }) else panic("a plan has members")
}

// Says whether a member had joined, when a receipt without a `joined` line was saved. Everyone has
// in a complete run. Otherwise the saved report has a row for it, in which it isn't absent.
pub fn shows_joined(folder: Folder, receipt: Str, name: Str) -> Bool {
  receipt.starts_with("complete") or (folder.contents("report.txt") else "").lines().any(line => {
    line.words().list() is [first, "finished" | "stopped" | "running" | "died", ..]
      and first == name
  })
}

// Makes a mark from the numbers in a file that doesn't count the steps.
pub fn uncounted_mark(numbers: [Time?]) -> Mark {
  Mark { time: if numbers is [time] { time } else { none }, extent: none }
}

// Fails if a member with such a mark has lost a step. Each step has a cause, which is the start, a
// wake or a message. So a lost one shows if its cause is still on record.
pub fn check_uncounted(folder: Folder, marks: Marks) {
  uncounted: List<Text> =
    marks.filter_map((name, mark) => if mark.extent is none { name } else { none })
  var snapshot = Snapshot(folder, uncounted.first() else return)
  if first_to_lack_step(edit snapshot, uncounted, max_time) is some(name) {
    fail folder.damaged(name)
  }
}

// Says whether a replay's tally has all the steps by `until` of a member with such a mark.
pub fn shows_all_steps(edit snapshot: Snapshot, name: Str, tally: Tally, until: Time) -> Bool {
  not tally.breaks_off and first_to_lack_step(edit snapshot, [name], until) is none
}

// Of these finished members, returns the one whose journal is the first to lack a step that's due
// by `until`. It has to be the first, since that step may have ended the run.
fn first_to_lack_step(edit snapshot: Snapshot, finished: [Text], until: Time) -> Text? {
  var agendas = Map.of(finished, name => (name, Agenda()))
  var end = min(until, snapshot.folder.plan.until), heads = List<Head>()
  for name in copy snapshot.folder.plan.names {
    if snapshot.declaration(name) is none { continue }
    snapshot.rewind(name)
    heads.push(Head { name, step: snapshot.next_readable(name) })
  }

  loop {
    now = heads.filter_map(head => head.step?.prompt.time).min() else beyond
    (due, first) = try agendas.map((name, agenda) => (agenda.due(), name)).min()
    if due < now and due <= end { return first }
    if now > end { return none }

    // A message with no delay is posted before its receiver's step is crossed off.
    for head in heads {
      if head.step is some(step) and step.prompt.time == now {
        post(edit agendas, head.name, step, end)
      }
    }

    for edit head in heads {
      step = head.step else continue
      if step.prompt.time != now { continue }
      if edit agendas.get(head.name) is some(agenda) {
        agenda.cross_off(step.prompt.time, step.reply.wake())
      }

      if step.reply.closing is :end { end = step.prompt.time }
      head.step = snapshot.next_readable(head.name)
    }
  }
}

// The first step of a member's journal that hasn't been looked at.
data Head { name: Text, step: Step? }

fn post(edit agendas: Map<Text, Agenda>, from: Str, step: Step, end: Time) {
  for action in step.reply.actions {
    :send(message) = action else continue
    if message.arrival <= end and edit agendas.get(message.to) is some(agenda) {
      agenda.post(message.arrival, Delivery { from, text: "" })
    }
  }
}
