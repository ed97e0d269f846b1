// Where a wrapper's real time went. Its journal says so in these lines, between the steps:
//
//     waited lift 7000      it waited for this many microseconds, while it needed a step of lift's
//     busy 9000             its controller worked for this long
//     stalled 120 450 lift  a stall's start, its end so far, and whose step it needed last
//     clock 460             it was working at this instant, or waiting after its own end
//
// None of this says who is to blame for a wait. The report works that out (see chain.stet).
import ./older
import ./protocol { first_word }
import ./virtual_time

// Microseconds on the machine's monotonic clock, which is the same for every wrapper.
pub type Instant = Int where 0 <= it <= virtual_time.max_time

pub data Interval { from: Instant, to: Instant }

pub fn Interval.micros(self) -> Int { @to - @from }

// The time from when a wrapper found a step missing, until the last that it needed was taken. If
// that has yet to come, it's as much as is known.
pub data Stall {
  interval: Interval,
  awaited: Text?,  // whose step that is, which today's stalls always say (see older.stet)
}

// The time that was waited, by the member whose step was awaited.
pub type Waits = Map<Text, Duration>

// The times that a wrapper has yet to publish. It begins a new one after each step.
pub type Timesheet {
  waits: Waits = Map(),
  busy: Duration = 0s,
  pub readonly stall: Stall? = none,  // the one since the last step, if there has been one
  is_stall_published: Bool = false,
  pub clock: Instant? = none,
}

pub fn Timesheet.new() -> Timesheet { Timesheet {} }

pub fn Timesheet.add_busy(edit self, time: Duration) { @busy += time }

pub fn Timesheet.add_wait(edit self, awaited: Str, time: Duration) {
  @waits.get_or_insert(awaited, 0s) += time
}

// Notes that a step that we need of this member hadn't been taken before this time.
pub fn Timesheet.note_stall(edit self, awaited: Str, until: Instant) {
  if @stall is some(so_far) and until < so_far.interval.to { return }
  interval = Interval { from: @stall?.interval.from else until, to: until }
  @stall = Stall { interval, awaited }
  @is_stall_published = false
}

// Forgets the times that are now in the journal. A stall is kept, since it may go on.
pub fn Timesheet.mark_published(edit self) {
  self = Timesheet { stall: @stall.take(), is_stall_published: true }
}

// The lines that add these times to a journal. Waits come first, as they do in a step.
pub fn Timesheet.lines(self) -> Text {
  var lines = ""
  for name, time in @waits { lines.add("waited {name} {time.micros()}\n") }
  if @busy > 0s { lines.add("busy {@busy.micros()}\n") }
  if @stall is some(stall) and not @is_stall_published {
    lines.add("stalled {stall.interval.from} {stall.interval.to} {stall.awaited else ""}\n")
  }

  if @clock is some(time) { lines.add("clock {time}\n") }
  lines
}

pub type Line = waited(awaited: Str, Duration) | busy(Duration) | stalled(Stall) | clock(Instant)

// It's none if this isn't a line of real time.
pub fn parse_line(line: Str) -> Line? {
  (word, rest) = first_word(line)
  parse_words(word, rest) else older.parse_time_line(word, rest)
}

fn parse_words(word: Str, rest: Str) -> Line? {
  match word {
    "waited" => {
      (awaited, micros) = first_word(rest)
      :waited(awaited, (try virtual_time.parse(micros)) * 1us)
    }
    "busy" => :busy((try virtual_time.parse(rest)) * 1us)
    "stalled" => {
      (from, after) = first_word(rest)
      (to, some(awaited)) = after.cut(' ') else return none
      :stalled(Stall { interval: try parse_interval(from, to), awaited })
    }
    "clock" => :clock(try virtual_time.parse(rest))
    else => none
  }
}

pub fn parse_interval(from: Str, to: Str) -> Interval? {
  Interval { from: try virtual_time.parse(from), to: try virtual_time.parse(to) }
}

// What a journal's lines of real time come to.
pub data Totals {
  waits: Waits = Map(),
  busy: Duration = 0s,
  last_stall: Interval = Interval { from: 0, to: 0 },
  last_clock: Instant? = none,
}

pub fn Totals.add(edit self, line: Line) {
  match line {
    :waited(awaited, time) => @waits.get_or_insert(awaited, 0s) += time
    :busy(time) => @busy += time
    :stalled(stall) => @last_stall = stall.interval
    :clock(time) => @last_clock = time
  }
}

// A line that gives an instant. A long stall has an entry for each time that it was published, with
// the waits since the entry before.
pub type Entry = stalled(Stall, Waits) | clock(Instant)

pub fn Entry.instant(self) -> Instant {
  match self {
    :stalled(stall, _) => stall.interval.to
    :clock(time) => time
  }
}

pub fn begins_entry(line: Str) -> Bool {
  line.starts_with("clock ") or line.starts_with("stalled ")
}

// The entry has no waits yet.
pub fn parse_entry(line: Str) -> Entry? {
  match take (try parse_line(line)) {
    :stalled(stall) => :stalled(stall, Map())
    :clock(time) => :clock(time)
    :waited(_, _) | :busy(_) => none
  }
}

// Takes in a line that comes before the entry. Only a stall's waits count.
pub fn Entry.add_line(edit self, line: Str) {
  if edit self is :stalled(_, waits) and parse_line(line) is some(:waited(awaited, time)) {
    waits.get_or_insert(awaited, 0s) += time
  }
}
