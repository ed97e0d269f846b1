// Made-up factories for tests, and a plain simulator with one central clock that says what has to
// happen in them. It uses nothing of the wrappers' logic.
import random
import ./network { Declaration, Link, Network }
import ./plan { Name }
import ./protocol { Delivery, Message, Prompt, Reply, Step }

// They're out of alphabetical order, so that a member's number and its name sort differently.
pub const names: List<Name> = ["lift", "belt", "gripper", "arm"]

pub type Member = Int where 0 <= it < 4
pub type SmallDelay = Int where 0 <= it <= 3

// Each link is a sender, a receiver and a delay.
pub fn declare(links: [(Member, Member, SmallDelay)]) -> List<Declaration> {
  var declarations = names.map(name => Declaration { name, links: [] })
  for (from, to, delay) in links {
    if declarations[from].links.all(link => link.to != names[to]) {
      declarations[from].links.push(Link { to: names[to], delay })
    }
  }

  declarations
}

// Any network that isn't refused, since a delay is added to each link that would close a loop.
pub fn loopless(links: [(Member, Member, SmallDelay)]) -> List<Declaration> {
  var kept = List<(Member, Member, SmallDelay)>()
  for (from, to, delay) in links {
    kept.push((from, to, delay))
    _ = Network(declare(kept)) catch _ { kept[kept.size - 1] = (from, to, 1) }
  }

  declare(kept)
}

// The same members, where these are run with `--may-end`.
pub fn with_enders(take members: List<Declaration>, enders: [Member]) -> List<Declaration> {
  for ender in enders { members[ender].may_end = true }
  members
}

// A deterministic controller that acts erratically, by a hash of all that it has been told.
pub data Machine { links: List<Link>, may_end: Bool, state: u64 }

pub fn machine_for(declaration: Declaration, seed: u8) -> Machine {
  Machine {
    links: declaration.links,
    may_end: declaration.may_end,
    state: u64(seed) * 8 + u64(declaration.name.size),
  }
}

pub fn Machine.react(edit self, prompt: Prompt) -> Reply {
  for byte in prompt.lines().bytes { @state = @state *% 31 +% u64(byte) }
  var rng = random.new(@state), reply = Reply {}
  for link in @links {
    for _ in 0..rng.below(3) {
      arrival = prompt.time + link.delay + rng.below(2) * rng.below(4)
      reply.actions.push(:send(Message { to: link.to, arrival, text: "#{rng.below(1000)}" }))
    }
  }

  if rng.below(4) == 0 { reply.actions.push(:log("state {@state % 100}")) }
  if rng.below(4) > 0 { reply.closing = :wake(prompt.time + 1 + rng.below(6)) }
  if @may_end and rng.below(8) == 0 { reply.closing = :end }
  reply
}

// Returns each member's steps, by name. There mustn't be a loop with no delay.
pub fn simulate_centrally(
  declarations: [Declaration],
  seed: u8,
  until: Int,
) -> Map<Text, List<Step>> {
  var machines = declarations.map(declaration => machine_for(declaration, seed))
  var steps = Map<Text, List<Step>>()
  for declaration in declarations { steps[declaration.name] = [] }
  for time in 0..=until {
    if has_ended_before(steps, time) { break }

    // A member has its turn after all of those that can reach it with no delay.
    var left = declarations.map(declaration => declaration.name)
    while not left.is_empty() {
      for at, member in declarations {
        instant = Link { to: member.name, delay: 0 }
        if declarations.any(other => left.has(other.name) and other.links.has(instant)) { continue }
        _ = left.remove(left.find(member.name) else continue)

        prompt = Prompt { time, inbox: arrivals(steps, member.name, time) }
        edit own = steps.get(member.name) else panic("each member has a list")
        is_woken = if own.last() is some(last) { last.reply.wake() == time } else { true }
        if is_woken or not prompt.inbox.is_empty() {
          own.push(Step { reply: machines[at].react(prompt), prompt })
        }
      }
    }
  }

  steps
}

fn has_ended_before(steps: Map<Text, List<Step>>, time: Int) -> Bool {
  steps.any((_, own) => own.any(step => step.reply.closing is :end and step.prompt.time < time))
}

pub fn arrivals(steps: Map<Text, List<Step>>, to: Str, time: Int) -> List<Delivery> {
  var inbox = List<Delivery>()
  for from in steps.keys().sorted() {
    for step in steps[from] {
      for action in step.reply.actions {
        if action is :send(message) and message.to == to and message.arrival == time {
          inbox.push(Delivery { from, text: message.text })
        }
      }
    }
  }

  inbox
}

// When these steps next give a member something to do, if they do.
fn next_time(steps: Map<Text, List<Step>>, name: Str, until: Int) -> Int? {
  last = steps[name].last() else return 0
  for time in last.prompt.time + 1..=until {
    if last.reply.wake() == time or not arrivals(steps, name, time).is_empty() { return time }
  }

  none
}

// The steps so far give the member another by `until`, and rule out any further message by its
// time, and any end before it.
pub fn is_settled(
  declarations: [Declaration],
  steps: Map<Text, List<Step>>,
  name: Str,
  until: Int,
) -> Bool {
  due = next_time(steps, name, until) else return false
  if has_ended_before(steps, due) { return false }

  // Each of these is a member, and a time at which it may yet take a step.
  var possible = declarations.filter_map(member => {
    if member.name[..] == name {
      none
    } else {
      (member.name, try next_time(steps, member.name, due))
    }
  })

  var seen = Set<(Name, Int)>()
  while possible.pop() is some((from, time)) {
    if seen.has((from, time)) { continue }
    seen.add((from, time))
    sender = declarations.first_where(member => member.name == from) else panic("a member")
    if sender.may_end and time < due { return false }
    for link in sender.links.filter(link => time + link.delay <= due) {
      if link.to[..] == name { return false }
      possible.push((link.to, time + link.delay))
    }
  }

  true
}

// The order of steps at the same time. The next is always the first in the plan that none of the
// rest can reach with no delay.
pub fn order(declarations: [Declaration]) -> List<Name> {
  var listed = List<Name>()
  for _ in declarations {
    rest = declarations.filter(member => not listed.has(member.name))
    next = rest.first_where(member => {
      rest.all(other => not other.links.has(Link { to: member.name, delay: 0 }))
    })

    listed.push(next?.name else panic("there's no loop"))
  }

  listed
}

// The trace of a run, where members that step at the same time are listed in this order.
pub fn trace(declarations: [Declaration], seed: u8, until: Int, order: [Str]) -> Text {
  trace_of(simulate_centrally(declarations, seed, until), until, order)
}

pub fn trace_of(steps: Map<Text, List<Step>>, until: Int, order: [Str]) -> Text {
  var text = ""
  for time in 0..=until {
    for name in order {
      step = steps[name].first_where(step => step.prompt.time == time) else continue
      start = "0.{time.zero_pad(6)} {name}"
      for got in step.prompt.inbox { text.add("{start} <- {got.from}: {got.text}\n") }
      for action in step.reply.actions {
        text.add(match action {
          :send(sent) => "{start} -> {sent.to} (due 0.{sent.arrival.zero_pad(6)}): {sent.text}\n"
          :log(note) => "{start}: {note}\n"
        })
      }

      if step.reply.closing is :end { text.add("{start} ended the run\n") }
    }
  }

  text
}
