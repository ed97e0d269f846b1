// When each member was working, which is whenever it wasn't waiting for another's step or for the
// rest to finish. It's read from the journals, from the end back.
import ./journal { ReverseReader }
import ./timesheet { Entry, Instant, Interval, Stall, Totals, Waits }

// A wrapper that's waiting says so several times a second. One that has been silent for this long
// is paused, or is waiting for its controller to start or to exit.
const long_silence = 500ms

pub type Timeline {
  pub readonly name: Text,
  pub readonly waits: Waits = Map(),  // all of them
  finished: Instant? = none,
  last_stall: Interval = Interval { from: 0, to: 0 },
  pub readonly heard: Instant = 0,  // the latest time in its journal
  final_waits: List<Entry> = [],    // for the rest to finish, oldest first
  journal: ReverseReader? = none,
}

pub fn Timeline.absent(name: Str) -> Timeline { Timeline { name } }

// The reader has to be at the journal's end.
pub fn Timeline.new(name: Str, finished: Instant?, take reader: journal.Reader) -> Timeline {
  Totals { waits, last_stall, last_clock, .. } = copy reader.totals
  heard = max(finished else 0, max(last_clock else 0, last_stall.to))
  Timeline { name, waits, finished, last_stall, heard, journal: reader.reversed() }
}

// Returns the latest entry that hasn't been returned yet.
pub fn Timeline.go_back(edit self) -> Entry? {
  if take @final_waits.pop() is some(entry) { return entry }
  edit reader = try @journal
  loop {
    entry = try reader.next()

    // After its end, a wrapper only reads the clock to say that it's still waiting.
    if not (@finished is some(end) and entry.instant() > end) { return entry }
  }
}

pub fn Timeline.damaged(self) -> journal.Damaged { @journal?.damaged() else panic("it has joined") }

fn Timeline.is_silent(self, now: Instant) -> Bool { (now - @heard) * 1us > long_silence }

fn Timeline.is_seen_working(self, now: Instant) -> Bool {
  @finished is none and @heard > @last_stall.to and not @is_silent(now)
}

// When its work since its last stall ended, or none if there has been none. A silent one may have
// been paused in a wait, so it only counts as still working if no other is seen to be.
fn Timeline.worked_until(self, now: Instant, has_worker: Bool) -> Instant? {
  if @finished is some(end) { return end }
  end = if @is_silent(now) and not has_worker { now } else { @heard }
  if end > @last_stall.to { end } else { none }
}

// Adds each finished member's wait for the last to finish. That's in no journal, so that a complete
// run's report doesn't depend on when it's read.
pub fn add_final_waits(edit members: [Timeline]) {
  // If the run isn't complete, the waits go as far as a finished member has been heard from, and
  // somebody is known to have worked.
  now = members.filter_map(one => one.finished.map(_ => one.heard)).max() else return
  has_worker = members.any(member => member.is_seen_working(now))
  ends = members.map(member => member.worked_until(now, has_worker) else member.last_stall.from)
  last_worker = ends.find_last_where(end => end == ends.max()) else panic("one has finished")
  end = min(ends[last_worker], now)

  // One that has yet to finish comes last, but only as far as it has been heard from. The time
  // after that goes to the last that's known to have worked.
  (known_until, unfinished) = choose_unfinished(members, now, has_worker) else (end, last_worker)
  for at in 0..members.size {
    members[at].add_final_wait(members[unfinished].name, 0, min(known_until, end))
    members[at].add_final_wait(members[last_worker].name, known_until, end)
  }
}

// Chooses one of those that have yet to finish, and returns how far it's known and its position. If
// all were waiting, it's the one that was heard first, when the one that it awaited is still known.
fn choose_unfinished(members: [Timeline], now: Instant, has_worker: Bool) -> (Instant, Int)? {
  var working = List<(Instant, Int)>(), waiting = List<(Instant, Int)>()
  for at, member in members {
    if member.finished is not none { continue }
    match member.worked_until(now, has_worker) {
      some(end) => working.push((end, at))
      none => waiting.push((member.heard, at))
    }
  }

  working.max() else waiting.min()
}

// Adds as much of a wait as comes after this member's end.
fn Timeline.add_final_wait(edit self, awaited: Str, from: Instant, to: Instant) {
  interval = Interval { from: max(from, @finished else return), to }
  if interval.micros() <= 0 { return }
  time = interval.micros() * 1us
  @waits.get_or_insert(awaited, 0s) += time
  @final_waits.push(:stalled(Stall { interval, awaited }, Map.of_pairs([(copy awaited, time)])))
}
