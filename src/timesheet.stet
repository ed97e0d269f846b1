// Where a wrapper's real time went.
import ./protocol { first_word }
import ./virtual_time

pub type Timesheet {
  pub readonly busy: Duration = 0s,                  // in its own controller's steps
  pub readonly waited: Map<Text, Duration> = Map(),  // by the member that was holding it back
  pub readonly streak: Duration = 0s,                // the part of `busy` since the last wait
}

pub fn Timesheet.new() -> Timesheet { Timesheet {} }

pub fn Timesheet.add_busy(edit self, time: Duration) {
  @busy += time
  @streak += time
}

pub fn Timesheet.add_wait(edit self, name: Str, time: Duration) {
  @waited.get_or_insert(name, 0s) += time
  @streak = 0s
}

// If the wait is in the journal already, this leaves `from` with a negative time to add to it.
pub fn Timesheet.move_wait(edit self, from: Str, to: Str, time: Duration) {
  @add_wait(from, 0s - time)
  @add_wait(to, time)
}

// The lines that add these times to a journal. Waits come first, as they do in a step.
pub fn Timesheet.lines(self) -> Text {
  var lines = ""
  for name, time in @waited {
    word = if time < 0s { "excused" } else { "waited" }
    lines.add("{word} {name} {time.micros().abs()}\n")
  }

  if @busy > 0s { lines.add("busy {@busy.micros()}\n") }
  lines
}

// Adds the time that a line gives. Returns false if it isn't such a line.
pub fn Timesheet.add_line(edit self, line: Str) -> Bool {
  (word, rest) = first_word(line)
  match word {
    "busy" => @add_busy((virtual_time.parse(rest) else return false) * 1us)
    "waited" | "excused" => {
      (name, micros) = first_word(rest)
      time = (virtual_time.parse(micros) else return false) * 1us
      @add_wait(name, if word == "waited" { time } else { 0s - time })
    }
    else => return false
  }

  true
}

test "times add up as their lines are read" {
  var written = Timesheet(), total = Timesheet()
  written.add_busy(5ms)
  written.add_wait("lift", 7us)
  for line in written.lines().repeat(2).lines() { expect total.add_line(line) }
  expect not total.add_line(each("busy", "waited lift", "waited lift -1", "time 5"))
  expect total.busy == 10ms and total.waited == Map.of_pairs([("lift", 14us)])
}

test "a wait can be moved once it has been written, and ends a streak" {
  var written = Timesheet(), total = Timesheet()
  written.move_wait("belt", "lift", 3us)
  written.add_busy(5us)
  for line in "waited belt 7\nbusy 9\n{written.lines()}busy 1".lines() {
    expect total.add_line(line)
  }

  expect total.streak == 6us and total.waited == Map.of_pairs([("belt", 4us), ("lift", 3us)])
}
