fn span(from: Instant, to: Instant) -> Span { Span { from, to } }

test "a member takes over the waits in which it worked, once it's the last to finish" {
  var stall = Stall()
  stall.add_wait("camera", span(0, 60))
  stall.add_wait("camera", span(60, 100))
  stall.add_step("camera", 100, none)
  stall.add_step("lift", 50, none)
  expect stall.reassign() == []

  stall.add_wait("lift", span(100, 120))
  stall.add_step("lift", 120, span(50, 70))
  expect stall.reassign().sorted() == [("camera", -80us), ("lift", 80us)]
  expect stall.reassign() == []

  // The camera has worked all along, and now we need another step of its.
  stall.add_wait("camera", span(120, 130))
  expect stall.reassign().sorted() == [("camera", 80us), ("lift", -80us)]
}

test "however many waits there are, they don't fill the memory, and no work is forgotten" {
  var stall = Stall()
  rounds = 20 * max_slices

  // We're woken twice in each round, in which the lift works for 7 us and then its sensor for 3.
  for round in 0..rounds {
    stall.add_wait("camera", span(10 * round, 10 * round + 7))
    stall.add_wait("camera", span(10 * round + 7, 10 * round + 10))
    expect stall.slices.size <= max_slices
  }

  stall.add_step("camera", 10 * rounds, none)
  for round in 0..=rounds {
    start = 10 * round
    stall.add_step("lift", start + 7, span(max(start - 3, 0), start))
    stall.add_step("sensor", start + 10, span(start, start + 7))
  }

  expect stall.reassign().sorted()
    == [("camera", rounds * -10us), ("lift", rounds * 7us), ("sensor", rounds * 3us)]
}
