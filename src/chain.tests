// These tests share out the waits in journals that are written by hand.
import io
import system { FakeDisk }
import ./journal { Damaged }
import ./model

with Fs, Disk, FileInfo, FileControl = FakeDisk.new()

fn timeline_of(name: Str, finished: Instant?, lines: Str) -> Timeline {
  io.save("./{name}", `{"name":"NAME","links":[]}`.replace("NAME", name) + "\n{lines}")
  var reader = journal.open(io.open("./{name}")).1
  expect reader.next_step() is none
  Timeline(name, finished, reader)
}

// The microseconds that are put down to each member that has any.
fn shares(blame: Blame) -> List<(Text, Int)> {
  blame.map((name, time) => (copy name, time.micros())).filter(one => one.1 != 0).sorted()
}

test "a wait passes to the one that ended each wait on the way, whoever was awaited at first" {
  blame = share_out([
    timeline_of("monitor", 120, "waited camera 100\nwaited lift 20\nstalled 0 120 lift\n"),
    timeline_of("camera", 120, "clock 100\n"),
    timeline_of("lift", 120, "clock 50\nwaited sensor 20\nstalled 50 70 sensor\nclock 120\n"),
    timeline_of("sensor", 120, "waited lift 50\nstalled 0 50 lift\nclock 70\n"),
  ])

  expect shares(blame[0]) == [("lift", 100), ("sensor", 20)]
}

test "however long a chain is, no work on it is forgotten" {
  // In each round, the lift works for 7 us and then its sensor for 3.
  rounds = 20_000
  end = 10 * rounds
  var lift = "", sensor = ""
  for start in 0..end by 10 {
    lift.add("clock {start + 7}\nwaited sensor 3\nstalled {start + 7} {start + 10} sensor\n")
    sensor.add("waited lift 7\nstalled {start} {start + 7} lift\nclock {start + 10}\n")
  }

  blame = share_out([
    timeline_of("monitor", end, "waited camera {end}\nstalled 0 {end} sensor\n"),
    timeline_of("belt", 0, ""),
    timeline_of("camera", end - 1, ""),
    timeline_of("lift", end, lift),
    timeline_of("sensor", end, sensor),
  ])

  for waiter in blame[..2] {
    expect shares(waiter) == [("lift", 7 * rounds), ("sensor", 3 * rounds)]
  }
}

test "a wait is only counted where it was published, and not while its wrapper was paused" {
  blame = share_out([
    timeline_of("monitor", 90, "waited lift 30\nstalled 0 30 lift\nstalled 0 90 arm\n"),
    timeline_of("lift", 90, "clock 40\n"),
    timeline_of("arm", 90, "waited lift 40\nstalled 0 40 lift\nclock 90\n"),
  ])

  expect shares(blame[0]) == [("lift", 30)]
}

test "one that's awaited gets none of the time in which it may still have been waiting itself" {
  monitor = "waited lift 50\nstalled 0 50 lift\nwaited lift 10\nwaited arm 30\nstalled 0 90 arm\n"
  blame = share_out([
    timeline_of("monitor", none, monitor),
    timeline_of("lift", none, "clock 60\n"),
    timeline_of("arm", none, each("", "waited lift 9\nstalled 0 9 lift\n")),
  ])

  expect shares(blame[0]) == [("arm", 30), ("lift", 60)]
}

test "one that's awaited keeps the chain that it's known to have, from one that finished sooner" {
  monitor = "waited camera 80\nstalled 0 80 camera\nwaited lift 10\nstalled 0 90 lift\n"
  blame = share_out([
    timeline_of("monitor", none, monitor),
    timeline_of("camera", none, "clock 80\n"),
    timeline_of("lift", none, "clock 50\nwaited sensor 5\nstalled 50 55 sensor\nclock 70\n"),
    timeline_of("sensor", none, "waited lift 50\nstalled 0 50 lift\nclock 55\n"),
  ])

  expect shares(blame[0]) == [("camera", 10), ("lift", 75), ("sensor", 5)]
}

test "one that has just finished doesn't take the blame from one that has yet to" {
  blame = share_out([
    timeline_of("belt", 0, "clock 100\n"),
    timeline_of("camera", 90, ""),
    timeline_of("lift", 85, "clock 82\n"),
    timeline_of("arm", none, "clock 70\nwaited lift 10\nstalled 70 80 lift\n"),
  ])

  // After 80, it isn't known what the arm did.
  expect shares(blame[0]) == [("camera", 10), ("lift", 80)]
}

test "stalls without a name keep their blame, and the wait at the end still follows the chain" {
  logger = "waited scanner 10\nstalled 0 10\nclock 17\nwaited scanner 4\nstalled 17 21\nclock 28\n"
  blame = share_out([
    timeline_of("belt", 0, ""),
    timeline_of(
      "monitor",
      27,
      "waited scanner 17\nexcused scanner 7\nwaited logger 7\nstalled 0 17\n",
    ),
    timeline_of("camera", 22, "clock 10\nclock 21\n"),
    timeline_of("scanner", 22, "clock 10\nclock 20\n"),
    timeline_of("logger", 28, logger),
  ])

  expect shares(blame[0]) == [("logger", 7), ("scanner", 21)]
  expect shares(blame[1]) == [("logger", 7 + 1), ("scanner", 10)]
}

test "a stall that names a stranger is damage" {
  expect share_out([timeline_of("belt", 9, "stalled 0 5 lift\n")]) fails Damaged(_)
}

test "whatever times the journals give, and in any order, each member's shares add up to its waits" (
  stalls: List<(model.Member, model.Member, u8, u8, u8)>,
  clocks: [u8; 4],
) {
  var journals = clocks.map(time => "clock {time}\n"), totals = [0; 4]
  for (waiter, awaited, from, to, waited) in stalls {
    name = model.names[awaited]
    journals[waiter].add("waited {name} {waited}\nstalled {from} {to} {name}\n")
    totals[waiter] += Int(waited)
  }

  timelines = List.filled_by(4, at => timeline_of(model.names[at], none, journals[at]))
  for at, blame in share_out(timelines) {
    expect shares(blame).all(share => share.1 > 0)
    expect shares(blame).sum(share => share.1) == totals[at]
  }
}
