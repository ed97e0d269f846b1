// Who can affect whom, and how soon.
import json { Json }
import ./plan { Name }
import ./virtual_time { Time, max_time }

// A promise that nothing sent to this neighbor arrives sooner than `delay` after it's sent.
pub data Link { to: Name, delay: Time }

// What a wrapper says about its controller when it joins a run.
pub data Declaration { name: Name, links: List<Link>, may_end: Bool = false }

pub Declaration is Json { is_saved = true }

// Members are numbered so that every link without a delay leads to a higher number. Such links
// therefore form no loop, and members that step at the same time can do so in numerical order.
pub type Network {
  pub readonly names: List<Name>,
  pub readonly delays: List<List<Time?>>,  // by sender, and then by receiver
  pub readonly may_end: List<Bool>,
}
  where delays.size == may_end.size == names.size
    and (every row in delays { row.size == names.size })
    and every from in 0..names.size {
      every to in 0..=from { delays[from][to] != 0 }
    }
  claim @names.all_distinct(name => name)

// Each member has a link without a delay to the next, and the last has one to the first.
pub data InstantLoop { names: List<Name> }

// Later than any run's end, so it stands for "never".
pub const beyond = max_time + 1

pub type Lead = Int where 0 <= it <= beyond

pub spec fn Declaration.declares(self, to: Str, delay: Int) -> Bool {
  any link in @links { link.to[..] == to and link.delay == delay }
}

// It gives each neighbor just one delay.
pub spec fn Declaration.is_unambiguous(self) -> Bool { @links.all_distinct(link => link.to) }

pub spec fn are_unambiguous(declarations: [Declaration]) -> Bool {
  declarations.all_distinct(member => member.name)
    and every member in declarations { member.is_unambiguous() }
}

// The network has all of these members and no others, each with just the delays that it declared.
pub spec fn Network.is_declared_by(self, declarations: [Declaration]) -> Bool {
  (every member in declarations { @names.has(member.name) }) and every from in 0..@names.size {
    any member in declarations { @has_row(from, member) }
  }
}

// This row of the table is the member's, and holds what it declared.
pub spec fn Network.has_row(self, from: Int, member: Declaration) -> Bool {
  0 <= from < @names.size
    and @names[from] == member.name
    and @may_end[from] == member.may_end
    and every to in 0..@names.size {
      every delay: Time {
        (@delays[from][to] == delay) == member.declares(@names[to], delay)
      }
    }
}

pub spec fn Network.has_neighbors_of(self, member: Declaration) -> Bool {
  every link in member.links { @names.has(link.to) }
}

// One member has declared that it can affect the other with no delay.
pub spec fn is_instant(declarations: [Declaration], from: Str, to: Str) -> Bool {
  any member in declarations { member.name[..] == from and member.declares(to, 0) }
}

pub spec fn is_instant_loop(declarations: [Declaration], names: [Name]) -> Bool {
  names.size > 0
    and (every at in 1..names.size { is_instant(declarations, names[at - 1], names[at]) })
    and is_instant(declarations, names[names.size - 1], names[0])
}

fn Declaration.delay_to(self, name: Str) -> Time? {
  claim if @is_unambiguous() {
    every delay: Time { (result == delay) == @declares(name, delay) }
  }

  @links.first_where(link => link.to == name)?.delay
}

// The numbering depends only on the order of the declarations, so every wrapper finds the same.
pub fn Network.new(declarations: [Declaration]) -> Network {
  proved require are_unambiguous(declarations)
  claim never panics
  claim terminates
  claim if succeeds { result.is_declared_by(declarations) }

  // It's refused just when there's a loop with no delay, and the loop that's named is one.
  claim if fails found { is_instant_loop(declarations, found.names) }
  claim if succeeds {
    every names: List<Name> { not is_instant_loop(declarations, names) }
  }

  ordered = senders_first(declarations)
  network = tabulate(ordered)
  prove network.is_declared_by(declarations)
  prove every names: List<Name> { not is_instant_loop(declarations, names) } by {
    has_no_instant_loop(network, declarations, names)
  }

  network
}

// No member can affect itself, or one before it, with no delay.
spec fn are_senders_first(members: [Declaration]) -> Bool {
  every to in 0..members.size {
    every from in to..members.size { not members[from].declares(members[to].name, 0) }
  }
}

fn senders_first(declarations: [Declaration]) -> List<Declaration> {
  proved require are_unambiguous(declarations)
  claim never panics
  claim terminates
  claim if succeeds {
    is_permutation(result, declarations) and are_senders_first(result)
  }

  claim if fails found { is_instant_loop(declarations, found.names) }

  var left = copy declarations, ordered = List<Declaration>()
  while not left.is_empty() {
    invariant is_permutation(ordered + left, declarations)
    invariant every member in left { declarations.has(member) }
    invariant every to in ordered {
      every from in left { not from.declares(to.name, 0) }
    }

    free =
      left.find_where(member => instant_sender(left, member.name) is none) else fail find_loop(left)
    ordered.push(left.remove(free))
  }

  ordered
}

fn tabulate(members: [Declaration]) -> Network {
  proved require are_unambiguous(members), are_senders_first(members)
  claim never panics
  claim result.names.size == members.size
  claim every at, member in members { result.has_row(at, member) }

  Network {
    names: members.map(member => member.name),
    delays: members.map(from => members.map(to => from.delay_to(to.name))),
    may_end: members.map(member => member.may_end),
  }
}

// A link with no delay leads to a higher number, so a chain of them can't come back.
proof fn has_no_instant_loop(network: Network, declarations: [Declaration], names: [Name]) {
  require are_unambiguous(declarations), network.is_declared_by(declarations)
  claim not is_instant_loop(declarations, names)

  if is_instant_loop(declarations, names) {
    prove every at in 1..names.size {
      number(network, names[at - 1]) < number(network, names[at])
    } by {
      leads_upward(network, declarations, names[at - 1], names[at])
    }

    prove every at in 0..names.size { number(network, names[0]) <= number(network, names[at]) }

    // Yet the link that closes the loop would have to lead upward too.
    leads_upward(network, declarations, names[names.size - 1], names[0])
  }
}

spec fn number(network: Network, name: Name) -> Int { network.names.find(name) else -1 }

proof fn leads_upward(network: Network, declarations: [Declaration], from: Name, to: Name) {
  require are_unambiguous(declarations), network.is_declared_by(declarations)
  require is_instant(declarations, from, to), network.names.has(to)
  claim number(network, from) < number(network, to)
}

// Returns a member's number. The text needn't be a valid name, since a controller may have written
// it.
pub fn Network.find(self, name: Str) -> Size? {
  claim if result is some(at) { at < @names.size and @names[at][..] == name }
  claim result is not none or every member in @names { member[..] != name }

  @names.find_where(member => member[..] == name)
}

// Finds a member that can affect the named one with no delay.
fn instant_sender(members: [Declaration], name: Str) -> Int? {
  members.find_where(member => member.delay_to(name) == 0)
}

// Each of these members has an instant sender among them, so following those has to end in a loop.
fn find_loop(members: [Declaration]) -> InstantLoop {
  proved require members.size > 0
  proved require every member in members { member.is_unambiguous() }
  proved require every to in members {
    any from in members { from.declares(to.name, 0) }
  }

  claim never panics
  claim terminates
  claim is_instant_loop(members, result.names)

  var trail = List<Name>(), name = members[0].name
  loop {
    invariant any member in members { member.name == name }
    invariant every at in 1..trail.size { is_instant(members, trail[at], trail[at - 1]) }
    invariant trail.size == 0 or is_instant(members, name, trail[trail.size - 1])
    decreases members.count(member => not trail.has(member.name))

    if trail.find(name) is some(start) {
      return InstantLoop { names: [name] + trail[start + 1..].reversed() }
    }

    trail.push(name)
    name = members[instant_sender(members, name) else panic("each member has a sender")].name
  }
}

// An `end` calls off everyone's steps from the next microsecond on. So a member that may end the
// run affects the others as if it had a link to each with that delay. This adds those links.
pub fn Network.with_end_links(self) -> Network {
  claim never panics
  claim terminates
  claim result.has_effects_of(self)

  count = @names.size
  delays = List.filled_by(count, from => List.filled_by(count, to => @soonest_effect(from, to)))
  Network { ..self, delays }
}

// It has a link for each way in which a member of the other network can affect another.
pub spec fn Network.has_effects_of(self, other: Network) -> Bool {
  @names == other.names and every from in 0..@names.size {
    every to in 0..@names.size { @delays[from][to] == other.soonest_effect(from, to) }
  }
}

fn Network.soonest_effect(self, from: Size, to: Size) -> Time? {
  if @may_end[from] and @delays[from][to] != 0 { 1 } else { @delays[from][to] }
}

// Returns, for each member, the least time that its actions take to reach `target` along any chain
// of links. That's `beyond` if they can't reach it within any run.
pub fn Network.leads_to(self, target: Size) -> List<Lead> {
  require target < @names.size
  claim @are_safe_leads(result, target) and @are_longest_leads(result, target)
  claim never panics
  claim terminates

  var leads = List<Lead>.filled(@names.size, beyond)
  leads[target] = 0
  loop {
    decreases leads.sum()

    if not @shorten(edit leads, target) { return leads }
  }
}

// No chain of links reaches the target sooner than its first member's lead.
pub spec fn Network.are_safe_leads(self, leads: [Lead], target: Int) -> Bool {
  @are_anchored(leads, target) and @has_no_shortcut(leads)
}

// No lead could be longer and still be safe, so nobody is waited for without need.
pub spec fn Network.are_longest_leads(self, leads: [Lead], target: Int) -> Bool {
  0 <= target < leads.size == @names.size and every others: List<Lead> {
    if @has_no_shortcut(others) {
      every member in 0..leads.size { others[member] <= leads[member] + others[target] }
    }
  }
}

pub spec fn Network.has_no_shortcut(self, leads: [Lead]) -> Bool {
  leads.size == @names.size and every from in 0..@names.size {
    every to in 0..@names.size { @is_no_shortcut(leads, from, to) }
  }
}

// The target is no distance from itself, and no member after it can reach it instantly.
spec fn Network.are_anchored(self, leads: [Lead], target: Int) -> Bool {
  0 <= target < leads.size == @names.size
    and leads[target] == 0
    and every later in target + 1..leads.size { leads[later] > 0 }
}

spec fn Network.is_no_shortcut(self, leads: [Lead], from: Int, to: Int) -> Bool {
  if @delays[from][to] is some(delay) { leads[from] <= delay + leads[to] } else { true }
}

// One round of Bellman and Ford's algorithm. Returns false if no lead could be shortened.
fn Network.shorten(self, edit leads: List<Lead>, target: Size) -> Bool {
  proved require @are_anchored(leads, target), @are_longest_leads(leads, target)
  claim @are_anchored(leads, target) and @are_longest_leads(leads, target)
  claim if result { leads.sum() < (old leads).sum() } else { @are_safe_leads(leads, target) }

  var has_changed = false
  for from in 0..@names.size {
    invariant leads.sum() + (if has_changed { 1 } else { 0 }) <= (old leads).sum()
    invariant has_changed or every done in 0..from {
      every to in 0..@names.size { @is_no_shortcut(leads, done, to) }
    }

    for to in 0..@names.size {
      if @delays[from][to] is some(delay) and delay + leads[to] < leads[from] {
        leads[from] = delay + leads[to]
        has_changed = true
      }
    }
  }

  has_changed
}
