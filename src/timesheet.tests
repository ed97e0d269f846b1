fn totals_of(lines: Str) -> Totals {
  var totals = Totals {}
  for line in lines.lines() { totals.add(parse_line(line) else panic("it gives a time")) }
  totals
}

test "times add up as their lines are read" {
  var written = Timesheet()
  written.add_busy(5ms)
  written.add_wait("lift", 7us)
  expect totals_of(written.lines().repeat(2))
    == Totals { busy: 10ms, waits: Map.of_pairs([("lift", 14us)]) }
  expect parse_line(each("busy", "waited lift", "waited lift -1", "time 5")) is none
}

test "a stall goes on after it's published, and is only written again if it's noted again" {
  var times = Timesheet()
  times.note_stall("belt", 4)
  times.add_wait("belt", 2us)
  expect times.lines() == "waited belt 2\nstalled 4 4 belt\n"
  times.mark_published()
  times.note_stall("arm", 3)
  expect times.lines() == ""
  times.note_stall("lift", 9)
  expect times.lines() == "stalled 4 9 lift\n"
}

test "the latest stall and the latest reading of the clock are kept" {
  stall = Stall { interval: Interval { from: 4, to: 7 }, awaited: "lift" }
  written = Timesheet { clock: 9, stall }.lines()
  expect parse_line(written.lines()[0]) is some(:stalled(parsed)) and parsed == stall
  expect totals_of("stalled 1 2\nclock 3\n{written}")
    == Totals { last_stall: stall.interval, last_clock: 9 }
  expect parse_line(each("clock", "clock -1", "stalled 5", "stalled 5 lift")) is none
}
