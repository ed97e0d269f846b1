// Where a wrapper's real time went.
import ./protocol { first_word }
import ./virtual_time

pub type Timesheet {
  pub readonly busy: Duration = 0s,                  // in its own controller's steps
  pub readonly waited: Map<Text, Duration> = Map(),  // by the member that was holding it back
}

pub fn Timesheet.new() -> Timesheet { Timesheet {} }

pub fn Timesheet.add_busy(edit self, time: Duration) { @busy += time }

pub fn Timesheet.add_wait(edit self, name: Str, time: Duration) {
  @waited.get_or_insert(name, 0s) += time
}

// The lines that add these times to a journal.
pub fn Timesheet.lines(self) -> Text {
  var lines = if @busy > 0s { "busy {@busy.micros()}\n" } else { "" }
  for name, time in @waited { lines.add("waited {name} {time.micros()}\n") }
  lines
}

// Adds the time that a line gives. Returns false if it isn't such a line.
pub fn Timesheet.add_line(edit self, line: Str) -> Bool {
  match first_word(line) {
    ("busy", micros) => @add_busy((virtual_time.parse(micros) else return false) * 1us)
    ("waited", rest) => {
      (name, micros) = first_word(rest)
      @add_wait(name, (virtual_time.parse(micros) else return false) * 1us)
    }
    else => return false
  }

  true
}

test "times add up as their lines are read" {
  var written = Timesheet(), total = Timesheet()
  written.add_busy(5ms)
  written.add_wait("lift", 7us)
  for line in written.lines().repeat(2).lines() { expect total.add_line(line) }
  expect not total.add_line(each("busy", "waited lift", "waited lift -1", "time 5"))
  expect total.busy == 10ms and total.waited == Map.of_pairs([("lift", 14us)])
}
