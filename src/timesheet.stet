// Where a wrapper's real time went.
import ./protocol { first_word }
import ./virtual_time

// Microseconds on the machine's monotonic clock, which is the same for every wrapper.
pub type Instant = Int where 0 <= it <= virtual_time.max_time

pub data Interval { from: Instant, to: Instant }

pub fn Interval.micros(self) -> Int { @to - @from }

// The time from when a wrapper found a step missing, until the last that it needed was taken. If
// that has yet to come, it's as much as is known.
pub data Stall {
  interval: Interval,
  awaited: Text?,  // whose step that is, which an older build doesn't say
}

pub type Timesheet {
  pub readonly busy: Duration = 0s,  // in its own controller's steps
  pub readonly waited: Map<Text, Duration> = Map(),  // by the member that was holding it back
  pub clock: Instant? = none,  // when it was last working, or waiting after its own end
  pub stall: Stall? = none,  // its latest
  is_stall_published: Bool = false,
}

pub fn Timesheet.new() -> Timesheet { Timesheet {} }

pub fn Timesheet.add_busy(edit self, time: Duration) { @busy += time }

pub fn Timesheet.add_wait(edit self, name: Str, time: Duration) {
  @waited.get_or_insert(name, 0s) += time
}

// Notes that a step that we need of this member hadn't been taken before this time.
pub fn Timesheet.note_stall(edit self, awaited: Str, until: Instant) {
  if @stall is some(so_far) and until < so_far.interval.to { return }
  @stall = Stall {
    interval: Interval { from: @stall?.interval.from else until, to: until },
    awaited,
  }

  @is_stall_published = false
}

// Forgets the times that are now in the journal. A stall is kept, since it may go on.
pub fn Timesheet.mark_published(edit self) {
  self = Timesheet { stall: @stall.take(), is_stall_published: true }
}

// Removes waits that had been added, and returns their total.
pub fn Timesheet.take_back(edit self, waits: Map<Text, Duration>) -> Duration {
  var total = 0s
  for name, time in waits {
    @add_wait(name, 0s - time)
    total += time
  }

  total
}

// The latest instant that it gives, or 0 if there's none.
pub fn Timesheet.instant(self) -> Instant { max(@clock else 0, @stall?.interval.to else 0) }

// The lines that add these times to a journal. Waits come first, as they do in a step.
pub fn Timesheet.lines(self) -> Text {
  var lines = ""
  for name, time in @waited { lines.add("waited {name} {time.micros()}\n") }
  if @busy > 0s { lines.add("busy {@busy.micros()}\n") }
  if @stall is some(stall) and not @is_stall_published {
    lines.add("stalled {stall.interval.from} {stall.interval.to} {stall.awaited else ""}\n")
  }

  if @clock is some(time) { lines.add("clock {time}\n") }
  lines
}

// Adds the time that a line gives. Returns false if it isn't such a line.
pub fn Timesheet.add_line(edit self, line: Str) -> Bool {
  (word, rest) = first_word(line)
  match word {
    "busy" => @add_busy((virtual_time.parse(rest) else return false) * 1us)
    // An older build took back a wait when it passed the blame on.
    "waited" | "excused" => {
      (name, micros) = first_word(rest)
      time = (virtual_time.parse(micros) else return false) * 1us
      @add_wait(name, if word == "waited" { time } else { 0s - time })
    }
    "stalled" => {
      (from, after) = first_word(rest)
      (to, awaited) = after.cut(' ')
      interval = Interval {
        from: virtual_time.parse(from) else return false,
        to: virtual_time.parse(to) else return false,
      }

      @stall = Stall { interval, awaited }
    }
    "clock" => @clock = virtual_time.parse(rest) else return false
    else => return false
  }

  true
}

// Says whether a line gives an instant, and not just a length of time.
pub fn has_instant(line: Str) -> Bool { line.starts_with("clock ") or line.starts_with("stalled ") }

test "times add up as their lines are read" {
  var written = Timesheet(), total = Timesheet()
  written.add_busy(5ms)
  written.add_wait("lift", 7us)
  for line in written.lines().repeat(2).lines() { expect total.add_line(line) }
  expect not total.add_line(each("busy", "waited lift", "waited lift -1", "time 5"))
  expect total.busy == 10ms and total.waited == Map.of_pairs([("lift", 14us)])
}

test "a stall goes on after it's published, and is only written again if it's noted again" {
  var times = Timesheet()
  times.note_stall("belt", 4)
  times.add_wait("belt", 2us)
  expect times.lines() == "waited belt 2\nstalled 4 4 belt\n"
  times.mark_published()
  times.note_stall("arm", 3)
  expect times.lines() == ""
  times.note_stall("lift", 9)
  expect times.lines() == "stalled 4 9 lift\n"
}

test "an older build's wait may have been moved once it was written" {
  var total = Timesheet()
  for line in "waited belt 7\nbusy 9\nexcused belt 3\nwaited lift 3\nbusy 5\nbusy 1".lines() {
    expect total.add_line(line)
  }

  expect total.busy == 15us and total.waited == Map.of_pairs([("belt", 4us), ("lift", 3us)])
}

test "the latest stall and the latest reading of the clock are kept" {
  written = Timesheet {
    clock: 9,
    stall: Stall { interval: Interval { from: 4, to: 7 }, awaited: "lift" },
  }

  var total = Timesheet()
  for line in "stalled 1 2\nclock 3\n{written.lines()}".lines() { expect total.add_line(line) }
  expect not total.add_line(each("clock", "clock -1", "stalled 5", "stalled 5 lift"))
  expect total == written
}
