// What holds between two schedules, however far each has got.
part of schedule

// The member took the same steps in both, before this time.
pub spec fn have_same_past(a: History, b: History, member: Int, time: Int) -> Bool {
  every earlier in 0..time { a.step(member, earlier) == b.step(member, earlier) }
}

// A controller that has been told the same in both has replied the same. That's true of any two
// runs of deterministic controllers. It's also true of two wrappers in one run, whatever the
// controllers do, since they read the same journals.
pub spec fn have_same_controllers(a: History, b: History) -> Bool {
  opaque
  every member in 0..a.network.names.size {
    every time: Time {
      if a.step(member, time) is some(ours) and b.step(member, time) is some(theirs) {
        if have_same_past(a, b, member, time) and ours.inbox == theirs.inbox {
          ours.reply == theirs.reply
        }
      }
    }
  }
}

// Scheduling can't change what happens. A step is the same in every schedule that has recorded it,
// and its member takes it in every run that gets to the end.
pub proof fn steps_are_the_same(a: Schedule, b: Schedule, member: Size, time: Time) {
  require a.network == b.network, a.until == b.until, member < a.network.names.size
  require have_same_controllers(a.history, b.history)

  spec ours = a.history.step(member, time)
  spec theirs = b.history.step(member, time)
  claim if ours is not none and theirs is not none { ours == theirs }
  claim if ours is not none and b.me == member and b.next() is none { ours == theirs }
  claim if a.me == b.me == member and a.next() is none and b.next() is none { ours == theirs }

  past_is_right(a.ledger(), member, time)
  past_is_right(b.ledger(), member, time)
  is_mutual(a.history, b.history)
  if ours is not none { turn_is_in_time(a, b, member, time) }
  if theirs is not none { turn_is_in_time(b, a, member, time) }
  if a.has_passed(member, time) and b.has_passed(member, time) {
    passed_steps_agree(a, b, member, time)
  }
}

// If one wrapper has recorded an `end`, no other takes a step after it. Nor does any finish without
// every step and message up to and including its time, whether or not it learns of that `end`.
pub proof fn an_end_loses_nothing(a: Schedule, b: Schedule, ender: Size, end: Time, time: Time) {
  require a.network == b.network, a.until == b.until, ender < a.network.names.size
  require have_same_controllers(a.history, b.history), a.history.is_ended_by(ender, end)

  claim if time > end { b.history.step(b.me, time) is none }
  claim if b.next() is some(turn) { turn.time <= end }
  claim if time <= end and b.next() is none { b.history.is_right(b.me, time) }

  prove a.end == end

  past_is_right(a.ledger(), ender, end)
  turn_is_in_time(a, b, ender, end)
  is_mutual(a.history, b.history)
  if b.history.step(b.me, time) is not none { turn_is_in_time(b, a, b.me, time) }
  if b.next() is some(turn) { turn_is_in_time(b, a, turn.member, turn.time) }
}

// This schedule has the step that the other needs for its turn: the member's next, with the prompt
// that the other expects.
pub spec fn Schedule.has_answer(self, other: Schedule, turn: Turn) -> Bool {
  @history.step(turn.member, turn.time) is some(step)
    and have_same_past(other.history, @history, turn.member, turn.time)
    and other.agendas.get(turn.member) is some(agenda)
    and step.inbox == arranged(agenda.held(turn.time))
}

// A wrapper only ever waits for one that isn't waiting itself. So there's no deadlock. The
// awaited member may have waited earlier on, so it isn't always the one to blame (see chain.stet).
pub proof fn the_awaited_can_move(waiter: Schedule, awaited: Schedule, turn: Turn) {
  require waiter.network == awaited.network, waiter.until == awaited.until
  require have_same_controllers(waiter.history, awaited.history)
  require waiter.next() == turn, turn.member == awaited.me

  // The step has been taken, or it's the member's next turn, or else that turn is a step which the
  // waiter has already seen published.
  claim awaited.has_answer(waiter, turn)
    or (awaited.next() is some(next) and (next == turn or waiter.has_answer(awaited, next)))

  turn_is_in_time(waiter, awaited, turn.member, turn.time)
  if awaited.has_passed(turn.member, turn.time) {
    turn_was_taken(waiter, awaited, turn)
  } else if awaited.next() is some(next) and next != turn {
    // Whatever can reach that member can reach the waiter through it, so the waiter has been there.
    leads_add_up(waiter, awaited, next.member)
    prove waiter.ledger().is_past(next.member, next.time)
    is_mutual(waiter.history, awaited.history)
    turn_was_taken(awaited, waiter, next)
  }
}
