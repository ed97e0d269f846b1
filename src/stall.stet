// A wrapper's waits since its own last step. It waits for one member at a time, so it may only
// learn afterwards that another was keeping it from that step for longer.
import ./timesheet { Instant, Span }

// A wrapper may never step again. Beyond this many, the oldest waits keep the blame that they have.
const max_waits = 10_000

pub data Wait { blamed: Text, time: Duration }

pub type Stall {
  waits: Deque<Wait> = Deque(),     // oldest first
  pub readonly span: Span? = none,  // It's none until a step has been found missing.
}

pub fn Stall.new() -> Stall { Stall {} }

// Notes that a step that we need hadn't been taken before this time.
pub fn Stall.extend_to(edit self, time: Instant) {
  so_far = @span else Span { from: time, to: time }
  @span = Span { ..so_far, to: max(so_far.to, time) }
}

pub fn Stall.add(edit self, blamed: Str, time: Duration) {
  if @waits.last() is some(last) and last.blamed == blamed {
    @waits[@waits.size - 1].time += time
    return
  }

  if @waits.size == max_waits { _ = @waits.pop_front() }
  @waits.push_back(Wait { blamed, time })
}

// Blames this member for the latest `time` of the waits, and returns those as they were.
pub fn Stall.reassign(edit self, blamed: Str, time: Duration) -> List<Wait> {
  var moved = List<Wait>(), left = time
  while left > 0s and @waits.pop_back() is some(wait) {
    share = min(wait.time, left)
    if share < wait.time { @add(wait.blamed, wait.time - share) }
    moved.push(Wait { blamed: wait.blamed, time: share })
    left -= share
  }

  @add(blamed, time - left)
  moved
}

test "only the latest waits are reassigned, and no more than there were" {
  var stall = Stall()
  for name in ["belt", "belt", "lift"] { stall.add(name, 2s) }
  expect stall.reassign("lift", 3s)
    == [Wait { blamed: "lift", time: 2s }, Wait { blamed: "belt", time: 1s }]
  expect stall.reassign("arm", 1h)
    == [Wait { blamed: "lift", time: 3s }, Wait { blamed: "belt", time: 3s }]
}

test "a stall that never ends doesn't fill the memory" {
  var stall = Stall()
  for at in 0..2 * max_waits { stall.add("m{at % 2}", 1ms) }
  expect stall.waits.size == max_waits
}
