// What has to happen in a run, said without any wrapper, agenda or order of turns. Only proofs use
// this.
part of schedule

// A step that a controller took: the messages that it was given, and what it replied.
pub spec data Taken { member: Size, time: Time, inbox: List<Delivery>, reply: Reply }

// Some of the steps of a run.
pub spec data History { network: Network, steps: List<Taken> }

pub spec fn History.step(self, member: Int, time: Int) -> Taken? {
  opaque

  claim if result is some(step) { step.member == member and step.time == time }

  @steps.first_where(step => step.member == member and step.time == time)
}

// The wake that the member asked for in its last step before this time. `beyond` stands for idle.
pub spec fn History.wake(self, member: Int, time: Int) -> Int {
  if time <= 0 { return 0 }
  step = @step(member, time - 1) else return @wake(member, time - 1)
  step.reply.wake() else beyond
}

// What one member sent to another, in its step at `time`, to arrive at `arrival`.
pub spec fn History.sent_at(self, from: Int, time: Int, to: Int, arrival: Int) -> [Delivery] {
  step = @step(from, time) else return []
  name = @network.names.get(from) else return []
  sent_to(@network, to, arrival, name, step.reply.actions)
}

// The same, for all of its steps before `time`.
pub spec fn History.sent_before(self, from: Int, time: Int, to: Int, arrival: Int) -> [Delivery] {
  if time <= 0 { return [] }
  @sent_before(from, time - 1, to, arrival) + @sent_at(from, time - 1, to, arrival)
}

// These are all the messages for the member at this time, with each sender's in their order.
pub spec fn History.is_mail(self, deliveries: [Delivery], member: Int, time: Int) -> Bool {
  opaque
  every name: Text {
    sent_by(deliveries, name)
      == if @network.find(name) is some(from) {
        @sent_before(from, beyond, member, time)
      } else {
        []
      }
  }
}

// The member took a step at this time just if it had asked to wake or a message arrived. If so, it
// was given all the messages for that time and no others, in the order of their senders' names.
pub spec fn History.is_right(self, member: Int, time: Int) -> Bool {
  if @step(member, time) is some(step) {
    @is_mail(step.inbox, member, time)
      and is_by_sender(step.inbox)
      and (step.inbox.size > 0 or @wake(member, time) == time)
  } else {
    @is_mail([], member, time) and @wake(member, time) != time
  }
}

// Every reply keeps to its member's delays.
pub spec fn History.has_no_breach(self) -> Bool {
  opaque
  every member in 0..@network.names.size {
    every time: Time {
      if @step(member, time) is some(step) {
        keeps_promises(@network, Turn { member, time }, step.reply)
      }
    }
  }
}

pub spec fn History.is_ended_by(self, member: Int, time: Int) -> Bool {
  @step(member, time) is some(step) and step.reply.closing is :end
}

// The run ends at the time of any `end`, and otherwise as planned. No step comes after that.
pub spec fn History.has_end(self, until: Int, end: Int) -> Bool {
  opaque
  (end == until or any member in 0..@network.names.size { @is_ended_by(member, end) })
    and every member in 0..@network.names.size {
      every time: Time {
        (time <= end or @step(member, time) is none)
          and (time == end or not @is_ended_by(member, time))
      }
    }
}

// A run is only cut short by one that was allowed to end it, and did.
pub proof fn is_only_ended_if_allowed(schedule: Schedule) {
  claim schedule.end == schedule.until or any member in 0..schedule.network.names.size {
    schedule.network.may_end[member] and schedule.history.is_ended_by(member, schedule.end)
  }
}

// Each step that a schedule has recorded is right. Once it has no turn left, it has missed none of
// its own controller's, and has taken none after the run's end.
pub proof fn takes_the_right_steps(schedule: Schedule, member: Size, time: Time) {
  require member < schedule.network.names.size

  spec history = schedule.history
  claim if history.step(member, time) is not none {
    history.is_right(member, time) and time <= schedule.end <= schedule.until
  }

  claim if schedule.next() is none and member == schedule.me and time <= schedule.end {
    history.is_right(member, time)
  }

  // All is right up to the schedule's next turn, and nothing is recorded after it.
  past_is_right(schedule.ledger(), member, time)
  if schedule.has_passed(member, time) { passed_is_right(schedule, member, time) }
}
