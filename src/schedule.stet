// Works out how far one controller may safely advance.
//
// Each step that a controller publishes is a promise: it will do nothing before its next wake,
// unless a message reaches it first. Nothing that it does then can affect us sooner than its lead,
// the sum of the declared delays on the way here. So our own step is safe once every other member's
// next step, plus its lead, lies after it. Until then we follow the steps of whoever falls short.
//
// Since promises are passed along the chain here and not by the members in between, a quiet stretch
// is crossed at once, however short the delays are.
//
// A member that may end the run has a lead of at most a microsecond, so nobody passes its `end`.
part history, agreement, proofs/history, proofs/agreement

import ./agenda { Agenda }
import ./inbox { are_alike, arranged, has_one_order, is_by_sender, sent_by }
import ./network { Declaration, Lead, Network, beyond }
import ./protocol { Action, Delivery, Message, Prompt, Reply }
import ./virtual_time { Time }

// One wrapper's view of the run. It has only followed the others as far as it had to.
pub type Schedule {
  pub readonly network: Network,
  pub readonly me: Size,
  until: Time,                  // the end that was planned
  end: Time,                    // the same, until a step that ends the run is recorded
  effects: ProofOnly<Network>,  // the network with its end links
  leads: List<Lead>,
  message_leads: List<Lead>,  // as they'd be if nobody could end the run
  agendas: List<Agenda>,
  reached: Int = -1,            // the time of our own last step
  history: ProofOnly<History>,  // every step that has been recorded
}
  claim @agendas.size == @leads.size and @network.are_safe_leads(@leads, @me)
  claim @effects.has_effects_of(@network)
  claim @effects.are_safe_leads(@leads, @me) and @effects.are_longest_leads(@leads, @me)
  claim @network.are_safe_leads(@message_leads, @me)
  claim @network.are_longest_leads(@message_leads, @me)
  claim every member, lead in @leads {
    lead <= @message_leads[member] and (lead <= 1 or not @network.may_end[member])
  }
  // Nothing that anyone has yet to do, ourselves included, can affect our past.
  claim every member in 0..@agendas.size { @agendas[member].due() + @leads[member] > @reached }
  // The recorded steps are right, and the agendas hold just what they've left to do.
  claim Ledger { history: @history, until: @until, leads: @leads, agendas: @agendas }.is_balanced()
  claim @history.network == @network
  claim @end <= @until and @history.has_end(@until, @end)
  claim every method {
    @network == old @network and @me == old @me and @until == old @until
  }

pub data Turn { member: Size, time: Time }

// The ways in which a reply can break its controller's promises.
pub type Breach =
  | not_a_neighbor(name: Text)
  | too_soon(Message, delay: Time)
  | wake_not_later(Time)
  | may_not_end

// Completes the sentence "its controller ...", for a reply at this time.
pub fn Breach.describe(self, time: Time) -> Text {
  match self {
    :not_a_neighbor(name) => "sent to {name} at time {time}, with no delay declared for it"
    :too_soon(message, delay) => "sent to {message.to} at time {time} for time {message.arrival}, "
      + "but declared a delay of {delay} microseconds"
    :wake_not_later(wake) => "asked at time {time} to wake at {wake}, which isn't later"
    :may_not_end => `wrote "end", but wasn't run with --may-end`
  }
}

pub fn Schedule.new(take network: Network, me: Size, until: Time) -> Schedule {
  require me < network.names.size
  claim result.network == old network and result.me == me and result.until == until
  claim result.history.steps.size == 0
  claim result.end == until

  effects = network.with_end_links()
  leads = effects.leads_to(me)
  message_leads = network.leads_to(me)
  agendas = leads.map(_ => Agenda())
  spec history = History { network, steps: [] }
  proof starts_balanced(Ledger { history, until, leads, agendas })
  Schedule {
    network,
    me,
    until,
    end: until,
    effects: proof_only(effects),
    leads,
    message_leads,
    agendas,
    history: proof_only(history),
  }
}

// The earliest time at which the member's next step could affect us.
fn Schedule.promise(self, member: Size) -> Int { @agendas[member].due() + @leads[member] }

// The earliest time at which it could give us a step. An `end` can only take steps away.
fn Schedule.soonest_cause(self, member: Size) -> Int {
  @agendas[member].due() + @message_leads[member]
}

// The messages that our own controller has yet to receive at this time.
spec fn Schedule.waiting(self, time: Time) -> [Delivery] { @agendas[@me].held(time) }

// Returns the step that has to come next, or none if nothing more can reach us before the end.
//
// If it's another member's, that member is holding us back, and nobody is holding it back: whoever
// could still send it something for that time would have come first here. The ties see to that.
pub fn Schedule.next(self) -> Turn? {
  claim never panics
  claim terminates
  claim if result is some(turn) {
    turn.member < @agendas.size and turn.time == @agendas[turn.member].due() <= @end
  }

  claim if result is some(turn) { @ledger().is_first(turn.member, turn.time) }

  // Our own step comes only when every other promise lies after it.
  claim if result is some(turn) and turn.member == @me {
    every other in 0..@agendas.size { other == @me or @promise(other) > turn.time }
  }

  // The run ends for us just when nobody can give us a step by its end.
  claim (result is none) == every member in 0..@agendas.size { @soonest_cause(member) > @end }

  // We neither step over a message, nor end the run before it's delivered.
  claim every time: Time {
    if @waiting(time).size > 0 and time <= @end { result is some(turn) and turn.time <= time }
  }

  var first = @me, may_step = false
  for member in 0..@agendas.size {
    invariant first < @agendas.size and not @comes_before(@me, first)
    invariant every done in 0..member { not @comes_before(done, first) }
    invariant may_step == any done in 0..member { @soonest_cause(done) <= @end }

    if @comes_before(member, first) { first = member }
    if @soonest_cause(member) <= @end { may_step = true }
  }

  if not may_step { return none }
  Turn { member: first, time: @agendas[first].due() }
}

fn Schedule.comes_before(self, a: Size, b: Size) -> Bool {
  (@promise(a), @agendas[a].due(), a) < (@promise(b), @agendas[b].due(), b)
}

// What the member's controller is told in its turn.
pub fn Schedule.prompt(self, turn: Turn) -> Prompt {
  claim result.time == turn.time
  claim if turn.member == @me { is_permutation(result.inbox, @waiting(turn.time)) }
  claim is_by_sender(result.inbox)
    and result.inbox == arranged(@agendas[turn.member].held(turn.time))
  claim if turn.member == @me { are_alike(result.inbox, @waiting(turn.time)) }

  Prompt { time: turn.time, inbox: @agendas[turn.member].inbox(turn.time) }
}

// Takes the turn that `next` returned.
pub fn Schedule.record(edit self, turn: Turn, reply: Reply) {
  require @next() == turn

  // A reply is refused just when it breaks a promise, and then it changes nothing.
  claim succeeds == keeps_promises(old @network, turn, reply)
  claim if fails { identical(self, old self) }

  // Our clock moves only in our own turn, and only forward.
  claim if succeeds and turn.member == @me { old @reached < turn.time == @reached }
  claim if turn.member != @me { @reached == old @reached }

  // Only an `end` moves the run's end, and never to before a step that we've taken.
  claim if succeeds {
    @end == if reply.closing is :end { turn.time } else { old @end }
  }

  claim if succeeds and reply.closing is :end { @reached <= @end <= old @end }

  // Whoever sends it, no message is for our past.
  claim if succeeds {
    every action in reply.actions {
      if action is :send(message) and @network.find(message.to) == @me {
        message.arrival > @reached
      }
    }
  }

  // No message to us is lost or repeated: those that wait are the ones that did before, less those
  // that this turn delivered, plus those that it sent.
  claim if succeeds {
    every time: Time {
      if time <= @until {
        @waiting(time)
          == (if turn.member == @me and time == turn.time { [] } else { (old self).waiting(time) })
            + sent_to(@network, @me, time, @network.names[turn.member], reply.actions)
      }
    }
  }

  // The history gains this step, with the messages that were in its prompt.
  claim if succeeds {
    inbox = (old self).prompt(turn).inbox
    @history.steps
      == old @history.steps + [Taken { member: turn.member, time: turn.time, inbox, reply }]
  }

  check_promises(@network, turn, reply)
  spec step = @ledger().step_for(turn, reply)
  @agendas[turn.member].cross_off(turn.time, reply.wake())
  if turn.member == @me { @reached = turn.time }
  if reply.closing is :end { @end = turn.time }
  spec before = @agendas
  for at, action in reply.actions {
    invariant @agendas.size == @leads.size
    invariant every member in 0..@agendas.size {
      @agendas[member].due() + @leads[member] > @reached
    }

    invariant every member in 0..@agendas.size {
      @agendas[member].wake == before[member].wake
        and precedes(@leads, turn.member, turn.time, member, @agendas[member].due())
    }

    invariant every member in 0..@agendas.size {
      every time: Time {
        if time + @leads[member] <= @until {
          @agendas[member].held(time)
            == before[member].held(time)
              + sent_to(@network, member, time, @network.names[turn.member], reply.actions[..at])
        }
      }
    }

    :send(message) = action else continue
    to = @network.find(message.to) else panic("it's a neighbor")

    // We never follow a step that can't reach us before the end, so its messages would only pile
    // up.
    if message.arrival + @leads[to] > @until { continue }
    delivery = Delivery { from: @network.names[turn.member], text: message.text }
    @agendas[to].post(message.arrival, delivery)
  }

  proof stays_balanced((old self).ledger(), step, @agendas)
  proof keeps_its_end((old self).ledger(), step, old @end)
  @history = proof_only(@history.adding(step))
}

pub fn check_promises(network: Network, turn: Turn, reply: Reply) {
  require turn.member < network.names.size
  claim succeeds == keeps_promises(network, turn, reply)

  if reply.closing is :end and not network.may_end[turn.member] { fail Breach.may_not_end }
  if reply.wake() is some(wake) and wake <= turn.time { fail Breach.wake_not_later(wake) }
  for action in reply.actions {
    :send(message) = action else continue
    to = network.find(message.to) else fail Breach.not_a_neighbor(message.to)
    delay = network.delays[turn.member][to] else fail Breach.not_a_neighbor(message.to)
    if message.arrival < turn.time + delay { fail Breach.too_soon(message, delay) }
  }
}

spec fn keeps_promises(network: Network, turn: Turn, reply: Reply) -> Bool {
  (if reply.wake() is some(wake) { wake > turn.time } else { true })
    and (reply.closing is not :end or network.may_end[turn.member])
    and every action in reply.actions {
      if action is :send(message) {
        network.find(message.to) is some(to)
          and network.delays[turn.member][to] is some(delay)
          and message.arrival - turn.time >= delay
      }
    }
}

// The promises that a reply is held to are the ones in its own member's declaration.
pub proof fn promises_are_as_declared(
  network: Network,
  member: Declaration,
  turn: Turn,
  reply: Reply,
) {
  require network.has_row(turn.member, member), network.has_neighbors_of(member)
  claim keeps_promises(network, turn, reply)
    == ((reply.wake() is none or (reply.wake() else 0) > turn.time)
      and (reply.closing is not :end or member.may_end)
      and every action in reply.actions {
        if action is :send(message) {
          any link in member.links {
            link.to[..] == message.to and message.arrival >= turn.time + link.delay
          }
        }
      })
}

// The messages among a sender's actions that are for this receiver at this time.
spec fn sent_to(network: Network, to: Int, time: Int, from: Text, actions: [Action]) -> [Delivery] {
  last = actions.last() else return []
  earlier = sent_to(network, to, time, from, actions[..actions.size - 1])
  if last is :send(message) and network.find(message.to) == to and message.arrival == time {
    earlier + [Delivery { from, text: message.text }]
  } else {
    earlier
  }
}
