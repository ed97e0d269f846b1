// Why the steps that a schedule records are right: its agendas always hold just what those steps
// have left to do, and it takes its turns in an order that puts every cause before its effect.
part of schedule

// A step at `time` may send a message that reaches this receiver at `arrival`.
spec fn can_reach(network: Network, from: Int, time: Int, to: Int, arrival: Int) -> Bool {
  0 <= from < network.names.size
    and 0 <= to < network.names.size
    and network.delays[from][to] is some(delay)
    and time + delay <= arrival
}

// The order in which a wrapper with these leads takes its turns.
spec fn precedes(leads: [Lead], a: Int, a_time: Int, b: Int, b_time: Int) -> Bool {
  0 <= a < leads.size
    and 0 <= b < leads.size
    and (a_time + leads[a] < b_time + leads[b]
      or (a_time + leads[a] == b_time + leads[b]
        and (a_time < b_time or (a_time == b_time and a < b))))
}

proof fn sends_within_reach(network: Network, turn: Turn, reply: Reply, to: Int, arrival: Int) {
  require turn.member < network.names.size, keeps_promises(network, turn, reply)
  claim can_reach(network, turn.member, turn.time, to, arrival)
    or sent_to(network, to, arrival, network.names[turn.member], reply.actions).size == 0
}

spec fn History.adding(self, step: Taken) -> History {
  opaque

  claim result.network == @network and result.steps == @steps + [step]

  History { network: @network, steps: @steps + [step] }
}

proof fn step_after_adding(history: History, step: Taken, member: Int, time: Int) {
  about history.adding(step).step(member, time)
  claim if member != step.member or time != step.time {
    history.adding(step).step(member, time) == history.step(member, time)
  } else {
    history.step(member, time) is not none or history.adding(step).step(member, time) == step
  }
}

// The parts of a schedule that have to agree: what has been done, and what's left to do.
spec data Ledger { history: History, until: Time, leads: List<Lead>, agendas: List<Agenda> }

spec fn Schedule.ledger(self) -> Ledger {
  Ledger { history: @history, until: @until, leads: @leads, agendas: @agendas }
}

// A step of this member at this time could affect us before the end.
spec fn Ledger.matters(self, member: Int, time: Int) -> Bool {
  0 <= member < @leads.size and time + @leads[member] <= @until
}

spec fn Ledger.is_past(self, member: Int, time: Int) -> Bool {
  @matters(member, time) and every other in 0..@agendas.size {
    precedes(@leads, member, time, other, @agendas[other].due())
  }
}

spec fn Ledger.is_first(self, member: Int, time: Int) -> Bool {
  @matters(member, time)
    and member < @agendas.size
    and @agendas[member].due() == time
    and every other in 0..@agendas.size {
      other == member or precedes(@leads, member, time, other, @agendas[other].due())
    }
}

spec fn Ledger.accounts_for(self, member: Size, time: Time) -> Bool {
  opaque
  agenda = @agendas.get(member) else return false
  if @history.step(member, time) is not none {
    @is_past(member, time) and @history.is_right(member, time)
  } else {
    (not @matters(member, time) or @history.is_mail(agenda.held(time), member, time))
      and (time >= agenda.due() or @history.wake(member, time) != time)
  }
}

spec fn Ledger.is_balanced(self) -> Bool {
  opaque
  @agendas.size == @leads.size == @history.network.names.size
    and @history.has_no_breach()
    and (every member in 0..@agendas.size {
      @history.wake(member, beyond) == (@agendas[member].wake else beyond)
    })
    and every member in 0..@agendas.size {
      every time: Time { @accounts_for(member, time) }
    }
}

proof fn nothing_has_happened(history: History, from: Int, time: Int, to: Int, arrival: Int) {
  require history.steps.size == 0
  claim history.sent_before(from, time, to, arrival).size == 0 and history.wake(from, time) == 0

  if time > 0 { nothing_has_happened(history, from, time - 1, to, arrival) }
}

proof fn starts_balanced(ledger: Ledger) {
  spec history = ledger.history

  require history.steps.size == 0,
    ledger.agendas.size == ledger.leads.size == history.network.names.size
  require every agenda in ledger.agendas {
    agenda.due() == 0 and agenda.wake == 0 and every time: Time { agenda.held(time).size == 0 }
  }

  claim ledger.is_balanced()

  prove every member in 0..ledger.agendas.size {
    every time: Time { ledger.accounts_for(member, time) }
  } by {
    prove every from in 0..ledger.agendas.size {
      history.sent_before(from, beyond, member, time).size == 0
    } by {
      nothing_has_happened(history, from, beyond, member, time)
    }
  }
}

// The member has taken no step at this time or later.
spec fn History.ends_before(self, member: Int, time: Int) -> Bool {
  every later in time..beyond { @step(member, later) is none }
}

proof fn wake_after_adding(history: History, step: Taken, member: Int, time: Int) {
  require history.ends_before(step.member, step.time), time <= beyond
  claim history.adding(step).wake(member, time)
    == if member == step.member and time > step.time {
      step.reply.wake() else beyond
    } else {
      history.wake(member, time)
    }

  if time > 0 { wake_after_adding(history, step, member, time - 1) }
}

spec fn Taken.sent(self, network: Network, to: Int, arrival: Int) -> [Delivery] {
  name = network.names.get(@member) else return []
  sent_to(network, to, arrival, name, @reply.actions)
}

proof fn sent_after_adding(
  history: History,
  step: Taken,
  from: Int,
  time: Int,
  to: Int,
  arrival: Int,
) {
  require history.ends_before(step.member, step.time), time <= beyond
  claim history.adding(step).sent_before(from, time, to, arrival)
    == history.sent_before(from, time, to, arrival)
      + if from == step.member and time > step.time {
        step.sent(history.network, to, arrival)
      } else {
        []
      }

  if time > 0 {
    sent_after_adding(history, step, from, time - 1, to, arrival)
  }
}

proof fn has_one_sender(
  network: Network,
  to: Int,
  arrival: Int,
  from: Text,
  actions: [Action],
  name: Text,
) {
  spec sent = sent_to(network, to, arrival, from, actions)
  claim sent_by(sent, name) == if name == from { sent } else { [] }

  if actions.size > 0 {
    has_one_sender(network, to, arrival, from, actions[..actions.size - 1], name)
  }
}

proof fn mail_after_adding(
  history: History,
  step: Taken,
  mail: [Delivery],
  member: Int,
  time: Int,
) {
  spec network = history.network
  spec sent = step.sent(network, member, time)
  spec after = history.adding(step)

  require history.ends_before(step.member, step.time), step.member < network.names.size
  require history.is_mail(mail, member, time)

  claim after.is_mail(mail + sent, member, time)

  prove every name: Text {
    sent_by(mail + sent, name)
      == if network.find(name) is some(from) {
        after.sent_before(from, beyond, member, time)
      } else {
        []
      }
  } by {
    has_one_sender(network, member, time, network.names[step.member], step.reply.actions, name)
    if network.find(name) is some(from) {
      sent_after_adding(history, step, from, beyond, member, time)
    }
  }
}

// The step that a reply to this turn makes.
spec fn Ledger.step_for(self, turn: Turn, reply: Reply) -> Taken {
  held = if @agendas.get(turn.member) is some(agenda) { agenda.held(turn.time) } else { [] }
  Taken { member: turn.member, time: turn.time, inbox: arranged(held), reply }
}

// It's the next step, and these are the agendas once it has been entered in them.
spec fn Ledger.moves_to(self, step: Taken, agendas: [Agenda]) -> Bool {
  @is_first(step.member, step.time)
    and agendas.size == @agendas.size == @leads.size == @history.network.names.size
    and step.inbox == arranged(@agendas[step.member].held(step.time))
    and keeps_promises(@history.network, Turn { member: step.member, time: step.time }, step.reply)
    and (every member in 0..agendas.size {
      agendas[member].wake
          == (if member == step.member { step.reply.wake() } else { @agendas[member].wake })
        and precedes(@leads, step.member, step.time, member, agendas[member].due())
    })
    and every member in 0..agendas.size {
      every time: Time {
        if @matters(member, time) and (member != step.member or time != step.time) {
          agendas[member].held(time)
            == @agendas[member].held(time) + step.sent(@history.network, member, time)
        }
      }
    }
}

proof fn has_no_step_yet(ledger: Ledger, member: Size) {
  require ledger.is_balanced(), member < ledger.agendas.size
  claim ledger.history.ends_before(member, ledger.agendas[member].due())
}

proof fn wake_lasts(history: History, member: Int, time: Int, later: Int) {
  require history.ends_before(member, time), 0 <= time <= later <= beyond
  claim history.wake(member, later) == history.wake(member, time)

  if later > time { wake_lasts(history, member, time, later - 1) }
}

// The next step has the inbox that it should, and a reason to be taken.
proof fn first_is_due(ledger: Ledger, member: Size, time: Time) {
  require ledger.is_balanced(), ledger.is_first(member, time)

  spec held = ledger.agendas[member].held(time)
  claim ledger.history.ends_before(member, time)
  claim ledger.history.is_mail(arranged(held), member, time)
  claim held.size > 0 or ledger.history.wake(member, time) == time

  wake_lasts(ledger.history, member, time, beyond)
  prove ledger.accounts_for(member, time)
}

proof fn stays_accounted_for(
  ledger: Ledger,
  step: Taken,
  agendas: [Agenda],
  member: Size,
  time: Time,
) {
  spec history = ledger.history
  spec after = Ledger { ..ledger, history: history.adding(step), agendas }

  require ledger.is_balanced(), history.network.has_no_shortcut(ledger.leads)
  require ledger.moves_to(step, agendas), member < agendas.size

  claim after.accounts_for(member, time)

  first_is_due(ledger, step.member, step.time)
  unfold ledger.accounts_for(member, time)
  wake_after_adding(history, step, member, time)
  sends_within_reach(
    history.network,
    Turn { member: step.member, time: step.time },
    step.reply,
    member,
    time,
  )
  if after.history.step(member, time) is some(taken) {
    // The new step comes too late to send it anything.
    prove not can_reach(history.network, step.member, step.time, member, time)
    mail_after_adding(history, step, taken.inbox, member, time)
  } else {
    if time >= ledger.agendas[member].due() {
      has_no_step_yet(ledger, member)
      wake_lasts(history, member, time, beyond)
    }
  }
}

proof fn stays_balanced(ledger: Ledger, step: Taken, agendas: [Agenda]) {
  spec history = ledger.history
  spec after = Ledger { ..ledger, history: history.adding(step), agendas }

  require ledger.is_balanced(), history.network.has_no_shortcut(ledger.leads)
  require ledger.moves_to(step, agendas)

  claim after.is_balanced()

  prove every member in 0..agendas.size {
    every time: Time { after.accounts_for(member, time) }
  } by {
    stays_accounted_for(ledger, step, agendas, member, time)
  }

  has_no_step_yet(ledger, step.member)
  prove every member in 0..agendas.size {
    after.history.wake(member, beyond) == (agendas[member].wake else beyond)
  } by {
    wake_after_adding(history, step, member, beyond)
  }
}

proof fn past_is_right(ledger: Ledger, member: Size, time: Time) {
  require ledger.is_balanced(), member < ledger.agendas.size
  claim if ledger.is_past(member, time) {
    ledger.history.is_right(member, time)
  } else {
    ledger.history.step(member, time) is none
  }
}

// A member has nothing to do before it's due, unless a step that's yet to come sends it something.
proof fn is_right_until_due(ledger: Ledger, member: Size, time: Time) {
  require ledger.is_balanced(), member < ledger.agendas.size, ledger.matters(member, time)
  require time < ledger.agendas[member].due()
  claim ledger.history.is_right(member, time)
}

// It knows whether the member takes a step at this time. Once it has no turn left, it knows that of
// its own controller up to the end, even if it hasn't followed the others that far.
spec fn Schedule.has_passed(self, member: Int, time: Int) -> Bool {
  @ledger().is_past(member, time) or (member == @me and time <= @end and @next() is none)
}

proof fn passed_is_right(schedule: Schedule, member: Size, time: Time) {
  require schedule.has_passed(member, time)
  claim schedule.history.is_right(member, time)

  is_right_until_due(schedule.ledger(), member, time)
}

// With a lead of at most 1, an `end` has its turn before any step at a later time.
proof fn keeps_its_end(ledger: Ledger, step: Taken, end: Time) {
  require ledger.is_balanced(), ledger.is_first(step.member, step.time)
  require ledger.history.has_end(ledger.until, end), step.time <= end
  require step.reply.closing is not :end or ledger.leads[step.member] <= 1

  spec new_end = if step.reply.closing is :end { step.time } else { end }
  claim ledger.history.adding(step).has_end(ledger.until, new_end)

  prove every member in 0..ledger.agendas.size {
    every time: Time {
      ledger.history.step(member, time) is none or ledger.is_past(member, time)
    }
  } by {
    past_is_right(ledger, member, time)
  }
}
