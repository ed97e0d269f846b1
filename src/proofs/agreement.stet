// Why a history that's right can't have gone any other way.
part of schedule

spec fn History.is_right_before(self, leads: [Lead], member: Int, time: Int) -> Bool {
  every other in 0..leads.size {
    every earlier: Time {
      if precedes(leads, other, earlier, member, time) { @is_right(other, earlier) }
    }
  }
}

// They agree on all that could have a part in the member's step at this time.
spec fn have_same_causes(a: History, b: History, member: Int, time: Int) -> Bool {
  have_same_past(a, b, member, time) and every from in 0..a.network.names.size {
    every sent: Time {
      if can_reach(a.network, from, sent, member, time) { a.step(from, sent) == b.step(from, sent) }
    }
  }
}

proof fn wakes_agree(a: History, b: History, member: Int, time: Int) {
  require have_same_past(a, b, member, time)
  claim a.wake(member, time) == b.wake(member, time)

  if time > 0 { wakes_agree(a, b, member, time - 1) }
}

proof fn is_within_reach(history: History, from: Size, time: Time, to: Int, arrival: Int) {
  require history.has_no_breach(), from < history.network.names.size
  claim can_reach(history.network, from, time, to, arrival)
    or history.sent_at(from, time, to, arrival).size == 0

  if history.step(from, time) is some(step) {
    sends_within_reach(history.network, Turn { member: from, time }, step.reply, to, arrival)
  }
}

proof fn sends_agree(a: History, b: History, from: Size, time: Int, to: Int, arrival: Int) {
  require a.network == b.network, a.has_no_breach(), b.has_no_breach()
  require from < a.network.names.size, time <= beyond, have_same_causes(a, b, to, arrival)
  claim a.sent_before(from, time, to, arrival) == b.sent_before(from, time, to, arrival)

  if time > 0 {
    sends_agree(a, b, from, time - 1, to, arrival)
    is_within_reach(a, from, time - 1, to, arrival)
  }
}

proof fn inboxes_agree(
  a: History,
  b: History,
  ours: [Delivery],
  theirs: [Delivery],
  member: Int,
  time: Int,
) {
  require a.network == b.network, a.has_no_breach(), b.has_no_breach()
  require have_same_causes(a, b, member, time)
  require a.is_mail(ours, member, time), b.is_mail(theirs, member, time)
  require is_by_sender(ours), is_by_sender(theirs)
  claim ours == theirs

  prove every from in 0..a.network.names.size {
    a.sent_before(from, beyond, member, time) == b.sent_before(from, beyond, member, time)
  } by {
    sends_agree(a, b, from, beyond, member, time)
  }

  has_one_order(ours, theirs)
}

spec fn History.inbox(self, member: Int, time: Int) -> [Delivery] {
  if @step(member, time) is some(step) { step.inbox } else { [] }
}

proof fn same_causes_give_same_step(a: History, b: History, member: Size, time: Time) {
  require a.network == b.network, a.has_no_breach(), b.has_no_breach(), have_same_controllers(a, b)
  require member < a.network.names.size, have_same_causes(a, b, member, time)
  require a.is_right(member, time), b.is_right(member, time)
  claim a.step(member, time) == b.step(member, time)

  wakes_agree(a, b, member, time)
  inboxes_agree(a, b, a.inbox(member, time), b.inbox(member, time), member, time)
}

// By induction, since a cause is earlier, or else it's at the same time and has a lower number.
proof fn causes_agree(
  a: History,
  b: History,
  a_leads: [Lead],
  b_leads: [Lead],
  member: Size,
  time: Time,
) {
  require a.network == b.network, a.has_no_breach(), b.has_no_breach(), have_same_controllers(a, b)
  require member < a.network.names.size,
    a.network.has_no_shortcut(a_leads),
    a.network.has_no_shortcut(b_leads)
  require a.is_right_before(a_leads, member, time), b.is_right_before(b_leads, member, time)
  decreases (time, member)
  claim have_same_causes(a, b, member, time)

  prove every earlier in 0..time { a.step(member, earlier) == b.step(member, earlier) } by {
    causes_agree(a, b, a_leads, b_leads, member, earlier)
    same_causes_give_same_step(a, b, member, earlier)
  }

  prove every from in 0..a.network.names.size {
    every sent: Time {
      if can_reach(a.network, from, sent, member, time) { a.step(from, sent) == b.step(from, sent) }
    }
  } by {
    causes_agree(a, b, a_leads, b_leads, from, sent)

    // The sender's step had the same causes too, so it was the same.
    same_causes_give_same_step(a, b, from, sent)
  }
}

// Every turn that comes before this one has been taken.
spec fn Ledger.has_reached(self, member: Int, time: Int) -> Bool {
  @is_past(member, time) or @is_first(member, time)
}

proof fn is_right_so_far(ledger: Ledger, member: Size, time: Time) {
  require ledger.is_balanced(), ledger.has_reached(member, time)
  claim ledger.history.has_no_breach()
    and ledger.history.is_right_before(ledger.leads, member, time)
}

spec fn Schedule.has_reached(self, member: Int, time: Int) -> Bool {
  @has_passed(member, time) or @ledger().is_first(member, time)
}

// The leads by which it has followed all that comes before a step that it has reached.
spec fn Schedule.leads_before(self, member: Int, time: Int) -> [Lead] {
  if @ledger().has_reached(member, time) { @leads } else { @message_leads }
}

proof fn causes_are_right(schedule: Schedule, member: Size, time: Time) {
  require schedule.has_reached(member, time)

  spec leads = schedule.leads_before(member, time)
  claim schedule.history.has_no_breach() and schedule.network.has_no_shortcut(leads)
  claim schedule.history.is_right_before(leads, member, time)

  if schedule.ledger().has_reached(member, time) {
    is_right_so_far(schedule.ledger(), member, time)
  } else {
    prove every other in 0..leads.size {
      every earlier: Time {
        if precedes(leads, other, earlier, member, time) {
          schedule.history.is_right(other, earlier)
        }
      }
    } by {
      is_right_until_due(schedule.ledger(), other, earlier)
    }
  }
}

proof fn schedules_agree(a: Schedule, b: Schedule, member: Size, time: Time) {
  require a.network == b.network, have_same_controllers(a.history, b.history)
  require a.has_reached(member, time), b.has_reached(member, time)
  claim a.history.has_no_breach() and b.history.has_no_breach()
  claim have_same_causes(a.history, b.history, member, time)

  causes_are_right(a, member, time)
  causes_are_right(b, member, time)
  (a_leads, b_leads) = (a.leads_before(member, time), b.leads_before(member, time))
  causes_agree(a.history, b.history, a_leads, b_leads, member, time)
}

proof fn passed_steps_agree(a: Schedule, b: Schedule, member: Size, time: Time) {
  require a.network == b.network, have_same_controllers(a.history, b.history)
  require a.has_passed(member, time), b.has_passed(member, time)
  claim a.history.step(member, time) == b.history.step(member, time)

  passed_is_right(a, member, time)
  schedules_agree(a, b, member, time)
  same_causes_give_same_step(a.history, b.history, member, time)
}

// A turn in one schedule isn't after another's end, since it would have come to that `end` first.
proof fn turn_is_in_time(a: Schedule, b: Schedule, member: Size, time: Time) {
  require a.network == b.network, a.until == b.until, have_same_controllers(a.history, b.history)
  require a.ledger().has_reached(member, time), time <= a.end
  claim time <= b.end

  if b.end < time {
    is_only_ended_if_allowed(b)
    prove every ender in 0..b.network.names.size {
      if b.network.may_end[ender] { not b.history.is_ended_by(ender, b.end) }
    } by {
      // Its lead is at most 1, so its step comes before any turn at a later time.
      prove a.ledger().is_past(ender, b.end)
      passed_steps_agree(a, b, ender, b.end)
    }
  }
}

// No way through another member is quicker than the lead.
proof fn leads_add_up(a: Schedule, b: Schedule, member: Size) {
  require a.network == b.network, member < a.leads.size
  claim a.leads[member] <= b.leads[member] + a.leads[b.me]

  prove b.effects.has_no_shortcut(a.leads)
}

proof fn is_mutual(a: History, b: History) {
  require a.network == b.network, have_same_controllers(a, b)
  claim have_same_controllers(b, a)
}

// One schedule's next turn is in the other's past, so the other has recorded it.
proof fn turn_was_taken(behind: Schedule, ahead: Schedule, turn: Turn) {
  require behind.network == ahead.network, have_same_controllers(behind.history, ahead.history)
  require behind.ledger().is_first(turn.member, turn.time)
  require ahead.has_passed(turn.member, turn.time)

  spec inbox = arranged(behind.agendas[turn.member].held(turn.time))
  claim ahead.history.step(turn.member, turn.time) is some(step) and step.inbox == inbox
  claim have_same_past(behind.history, ahead.history, turn.member, turn.time)

  schedules_agree(behind, ahead, turn.member, turn.time)
  first_is_due(behind.ledger(), turn.member, turn.time)
  passed_is_right(ahead, turn.member, turn.time)
  wakes_agree(behind.history, ahead.history, turn.member, turn.time)
  theirs = ahead.history.inbox(turn.member, turn.time)
  inboxes_agree(behind.history, ahead.history, inbox, theirs, turn.member, turn.time)
}
