// Works out how far one controller may safely advance.
//
// Each step that a controller publishes is a promise: it will do nothing before its next wake,
// unless a message reaches it first. Nothing that it does then can affect us sooner than its lead,
// the sum of the declared delays on the way here. So our own step is safe once every other member's
// next step, plus its lead, lies after it. Until then we follow the steps of whoever falls short.
//
// Since promises are passed along the chain here and not by the members in between, a quiet stretch
// is crossed at once, however short the delays are.
import ./agenda { Agenda }
import ./network { Lead, Network }
import ./protocol { Delivery, Message, Prompt, Reply }
import ./virtual_time { Time }

// One wrapper's view of the run. It has only followed the others as far as it had to.
pub type Schedule {
  pub readonly network: Network,
  pub readonly me: Size,
  until: Time,
  leads: List<Lead>,
  agendas: List<Agenda>,
}

pub data Turn { member: Size, time: Time }

// The ways in which a reply can break its controller's promises.
pub type Breach = not_a_neighbor(name: Text) | too_soon(Message, delay: Time) | wake_not_later(Time)

pub fn Schedule.new(take network: Network, me: Size, until: Time) -> Schedule {
  require me < network.names.size

  leads = network.leads_to(me)
  Schedule { network, me, until, agendas: leads.map(_ => Agenda()), leads }
}

// The earliest time at which the member's next step could affect us.
fn Schedule.promise(self, member: Size) -> Int { @agendas[member].due() + @leads[member] }

// Returns the step that has to come next, or none if nothing more can reach us before the end.
//
// If it's another member's, that member is holding us back, and nobody is holding it back: whoever
// could still send it something for that time would have come first here. The ties see to that.
pub fn Schedule.next(self) -> Turn? {
  var first = @me
  for member in 0..@agendas.size {
    if @rank(member) < @rank(first) { first = member }
  }

  if @promise(first) > @until { return none }
  Turn { member: first, time: @agendas[first].due() }
}

fn Schedule.rank(self, member: Size) -> (Int, Int, Int) {
  (@promise(member), @agendas[member].due(), member)
}

// What the member's controller is told in its turn.
pub fn Schedule.prompt(self, turn: Turn) -> Prompt {
  Prompt { time: turn.time, inbox: @agendas[turn.member].inbox(turn.time) }
}

// Takes the turn that `next` returned. A reply that breaks a promise changes nothing.
pub fn Schedule.record(edit self, turn: Turn, reply: Reply) {
  require @next() == turn

  if reply.wake is some(wake) and wake <= turn.time { fail Breach.wake_not_later(wake) }
  for action in reply.actions {
    if action is :send(message) { _ = @receiver(turn, message) }
  }

  @agendas[turn.member].cross_off(turn.time, reply.wake)
  for action in reply.actions {
    if action is :send(message) { @post(turn, message) }
  }
}

// Finds whom a message is for, and fails unless it keeps to the delay that its sender declared.
fn Schedule.receiver(self, turn: Turn, message: Message) -> Size {
  to = @network.find(message.to) else fail Breach.not_a_neighbor(message.to)
  delay = @network.delays[turn.member][to] else fail Breach.not_a_neighbor(message.to)
  if message.arrival < turn.time + delay { fail Breach.too_soon(message, delay) }
  to
}

fn Schedule.post(edit self, turn: Turn, message: Message) {
  to = @receiver(turn, message)

  // We never follow a step that can't reach us before the end, so its messages would only pile up.
  if message.arrival + @leads[to] > @until { return }
  delivery = Delivery { from: @network.names[turn.member], text: message.text }
  @agendas[to].post(message.arrival, delivery)
}
