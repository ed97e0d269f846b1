// Who kept the finished members waiting. That's only known once the others have finished too, so
// it's worked out from the journals, and a complete run's report doesn't depend on when it's read.
import ./timesheet { Instant, Span, Timesheet }
import ./virtual_time

// A wrapper that's waiting says so several times a second. One that has been silent for this long
// is paused, or is waiting for its controller to start or to exit.
const long_silence = 500ms

// When a member was working, which is whenever it wasn't waiting for another's step.
pub type Timeline {
  name: Text,
  finished: Instant?,
  cutoff: Instant?,         // when the first member finished, before which nothing matters
  spells: List<Span> = [],  // the work before each stall, oldest first
  resumed: Instant = 0,     // the end of the latest stall
  heard: Instant = 0,       // the latest time in its journal
}

pub fn Timeline.new(name: Str, finished: Instant?, cutoff: Instant?) -> Timeline {
  Timeline { name, finished, cutoff, heard: finished else 0 }
}

// Call this after each step that's read, and at the journal's end.
pub fn Timeline.update(edit self, times: Timesheet) {
  if times.stall is some(stall) {
    if @cutoff is some(cutoff) and stall.from > max(@resumed, cutoff) {
      @spells.push(Span { from: @resumed, to: stall.from })
    }

    @resumed = max(@resumed, stall.to)
  }

  @heard = max(@heard, max(@resumed, times.clock else 0))
}

fn Timeline.is_silent(self, now: Instant) -> Bool { (now - @heard) * 1us > long_silence }

// Adds each member's work since its latest stall. A silent one may have been paused in a wait, so
// it only counts as still working if no other is known to be.
fn add_last_spells(edit members: [Timeline], now: Instant) {
  has_worker = members.any(member => {
    member.finished is none and member.heard > member.resumed and not member.is_silent(now)
  })

  for edit member in members {
    is_suspect = member.is_silent(now) and not has_worker
    end = member.finished else if is_suspect { now } else { member.heard }
    if end > member.resumed { member.spells.push(Span { from: member.resumed, to: end }) }
  }
}

// Forgets the work from this time on, and returns when the rest of it ended.
fn Timeline.rewind(edit self, time: Instant) -> Instant? {
  while (try @spells.last()).from >= time { _ = @spells.pop() }
  min(@spells[@spells.size - 1].to, time)
}

// Returns how long each member has waited for each other since it finished.
//
// It goes back from the end. Of those that were working at that point, the last to finish is
// blamed, as far back as its own stall or the work of one that finished later. Then it's asked
// again.
pub fn final_waits(take timelines: List<Timeline>) -> List<Timesheet> {
  var members = timelines, waits = members.map(_ => Timesheet())

  // If the run isn't complete, the waits go as far as a finished member has been heard from.
  var time = members.filter_map(one => one.finished.map(_ => one.heard)).max() else return waits
  add_last_spells(edit members, time)
  loop {
    var candidates = List<(Instant, Instant, Size)>()
    for at, edit member in members {
      stopped = member.rewind(time) else continue
      candidates.push((stopped, member.finished else virtual_time.max_time, at))
    }

    (to, finish, blamed) = candidates.max() else return waits
    time = members[blamed].spells.last()?.from else panic("it's a candidate")
    for (stopped, other_finish, _) in candidates {
      if other_finish > finish { time = max(time, stopped) }
    }

    for at, waiter in members {
      from = max(time, waiter.finished else continue)
      if from < to { waits[at].add_wait(members[blamed].name, (to - from) * 1us) }
    }
  }
}
