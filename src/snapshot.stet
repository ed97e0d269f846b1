// A run's journals as far as they went at one moment, from which a member's steps can be worked out
// just as its wrapper did. No lock is tried, so the wrappers can't tell that it's there.
import ./folder { Folder }
import ./joining
import ./journal { Damaged, Extent }
import ./network { Declaration, Network, are_unambiguous }
import ./protocol { Prompt, Step }
import ./schedule { Schedule, Turn }
import ./virtual_time { Time }

pub type Snapshot {
  pub readonly folder: read Folder,
  has_absentee: Bool = false,
  declarations: Map<Text, Declaration> = Map(),  // those that could be read
  readers: Map<Text, journal.Reader> = Map(),
}
  claim every name, reader in @readers { reader.member == name }
  claim every name, declaration in @declarations {
    declaration.name[..] == name and joining.admits(@folder, declaration)
  }

// A step is needed that a member's journal doesn't give. Either it can't be read, or it ends before
// that step. Neither casts doubt on the other journals.
pub data Gap { member: Text, is_unreadable: Bool }

// The run may be going on, so effects are looked at before their causes: this member's journal, and
// then the others. Any done marks have to be read before it.
pub fn Snapshot.new(folder: Folder, name: Str) -> Snapshot {
  var snapshot = Snapshot { folder }
  snapshot.add_journal(name)
  for member in folder.plan.names {
    // If it turns out to be needed, it's reported as a gap.
    if member[..] != name {
      snapshot.add_journal(member) catch Damaged(_) {}
    }
  }

  folder.check_same_run()
  snapshot
}

fn Snapshot.add_journal(edit self, name: Str) {
  (declaration, opened) = joining.open_journal(@folder, name) else {
    @has_absentee = true
    return
  }

  var reader = opened
  reader.ignore_additions()
  @declarations[name] = declaration
  @readers[name] = reader
}

// It's none if the member hasn't joined.
pub fn Snapshot.declaration(self, name: Str) -> Declaration? { @declarations.get(name) }

// These read the journal of a member that has a declaration.
pub fn Snapshot.next_time(edit self, name: Str) -> Time? { @readers[name].next_time() }
pub fn Snapshot.next_step(edit self, name: Str) -> Step? { @readers[name].next_step() }
pub fn Snapshot.rewind(edit self, name: Str) { @readers[name].rewind() }

pub fn Snapshot.is_within_step(self, name: Str) -> Bool { @readers[name].is_within_step() }

// Takes damage for the journal's end.
pub fn Snapshot.next_readable(edit self, name: Str) -> Step? {
  @next_step(name) catch Damaged(_) { none }
}

// How far the journal can be read.
pub fn Snapshot.measure(edit self, name: Str) -> Extent {
  @rewind(name)
  while @next_readable(name) is not none {}
  @readers[name].extent
}

pub fn Snapshot.damaged(self, name: Str) -> Damaged { @folder.damaged(name) }

// Checks the steps that the member has `answered` against the other journals, and returns the
// prompt that comes next. That's none if it's after `until`. It fails with a Gap if a step that
// could come before it isn't there.
pub fn Snapshot.retrace(edit self, name: Str, answered: Size, until: Time) -> Prompt? {
  // The schedule is this member's, for the network that was declared.
  claim before Schedule.new(network, me, end) {
    last Snapshot.all_declarations returned declarations
      and network.is_declared_by(declarations)
      and network.names.get(me) is some(member)
      and member[..] == name
      and end == min(until, old @folder.plan.until)
  }

  claim Schedule.new.calls.size <= 1
  claim never uses Schedule.record except [Snapshot.follow]

  // A prompt is only given where a wrapper would give it, so it can't lack a message.
  claim if succeeds and result is some(prompt) {
    last own_prompt returned settled and prompt == settled
  }

  // Nobody takes a step until all have joined, and the network has been accepted.
  if answered == 0 and @has_absentee { return none }
  network = Network(@all_declarations()) catch network.InstantLoop(_) {
    if answered == 0 { return none }
    fail @damaged(name)
  }

  me = network.find(name) else panic("it's in the plan")
  var schedule = Schedule(network, me, min(until, @folder.plan.until)), left = answered
  while schedule.next() is some(turn) {
    if turn.member == me {
      if left == 0 { return own_prompt(schedule, turn) }
      left -= 1
    }

    @follow(edit schedule, turn)
  }

  if left > 0 { fail @damaged(name) }
  none
}

// It has the same requirement as a wrapper's own step.
fn own_prompt(schedule: Schedule, turn: Turn) -> Prompt {
  proved require turn.member == schedule.me and schedule.next() == turn
  claim result == schedule.prompt(turn)

  schedule.prompt(turn)
}

fn Snapshot.all_declarations(self) -> List<Declaration> {
  claim if succeeds { result.map(member => member.name) == @folder.plan.names }
  claim if succeeds { are_unambiguous(result) }

  names = @folder.plan.names
  if names.first_where(name => not @declarations.has(name)) is some(member) {
    fail Gap { member, is_unreadable: true }
  }

  names.map(name => @declarations[name])
}

// Takes a turn from its member's journal.
fn Snapshot.follow(edit self, edit schedule: Schedule, turn: Turn) {
  proved require schedule.next() == turn
  claim before journal.Reader.next_step(reader) {
    reader.member == (old schedule).network.names[turn.member][..]
  }

  claim before Schedule.record(_, recorded, reply) {
    recorded == turn
      and last journal.Reader.next_step returned some(step)
      and step.prompt == (old schedule).prompt(turn)
      and step.reply == reply
  }

  member = schedule.network.names[turn.member]
  found = @next_step(member) catch Damaged(_) { fail Gap { member, is_unreadable: true } }
  step = found else fail Gap { member, is_unreadable: false }
  if step.prompt != schedule.prompt(turn) { fail @damaged(member) }
  schedule.record(turn, step.reply) catch _ { fail @damaged(member) }
}

// Lets go of the other journals, and returns this member's at its first step.
pub fn Snapshot.into_reader(take self, name: Str) -> journal.Reader {
  @rewind(name)
  @readers.swap_remove(name) else panic("it has just been rewound")
}
