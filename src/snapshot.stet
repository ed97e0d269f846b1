// A run's journals as far as they went at one moment, from which a member's steps can be worked out
// just as its wrapper did. No lock is tried, so the wrappers can't tell that it's there.
import ./folder { Folder }
import ./journal { Damaged }
import ./network { Declaration, Network }
import ./protocol { Prompt, Step }
import ./schedule { Schedule, Turn }
import ./virtual_time { Time }

pub type Snapshot {
  folder: read Folder,
  finished: Set<Text> = Set(),
  has_absentee: Bool = false,
  declarations: Map<Text, Declaration> = Map(),  // those that could be read
  readers: Map<Text, journal.Reader> = Map(),
}

// Part of a member's journal is missing or unreadable. That casts no doubt on the other journals.
pub data Lost { member: Text }

// The run may be going on, so effects are looked at before their causes: the marks of those that
// have finished, then this member's journal, and then the others.
pub fn Snapshot.new(folder: Folder, name: Str) -> Snapshot {
  var snapshot = Snapshot { folder }
  for member in folder.plan.names {
    if folder.is_done(member) { snapshot.finished.add(member) }
  }

  snapshot.add_journal(name)
  for member in folder.plan.names {
    // If it turns out to be needed, it's reported as lost.
    if member[..] != name {
      snapshot.add_journal(member) catch Damaged(_) {}
    }
  }

  folder.check_same_run()
  snapshot
}

fn Snapshot.add_journal(edit self, name: Str) {
  (declaration, opened) = @folder.open_journal(name) else {
    @has_absentee = true
    return
  }

  var reader = opened
  reader.ignore_additions()
  @declarations[name] = declaration
  @readers[name] = reader
}

pub fn Snapshot.has_finished(self, name: Str) -> Bool { @finished.has(name) }

// It's none if the member hasn't joined.
pub fn Snapshot.declaration(self, name: Str) -> Declaration? { @declarations.get(name) }

// These three read the journal of a member that has a declaration.
pub fn Snapshot.next_time(edit self, name: Str) -> Time? { @readers[name].next_time() }
pub fn Snapshot.next_step(edit self, name: Str) -> Step? { @readers[name].next_step() }
pub fn Snapshot.rewind(edit self, name: Str) { @readers[name].rewind() }

pub fn Snapshot.damaged(self, name: Str) -> Damaged {
  Damaged { file: @folder.files.name_of("{name}.journal") }
}

// Checks the steps that the member has `answered` against the other journals, and returns the
// prompt that comes next. That's none if it's after `until`, or if a message for it could still be
// sent.
pub fn Snapshot.retrace(edit self, name: Str, answered: Size, until: Time) -> Prompt? {
  // Nobody takes a step until all have joined, and the network has been accepted.
  if answered == 0 and @has_absentee { return none }
  network = Network(@all_declarations()) catch network.InstantLoop(_) {
    if answered == 0 { return none }
    fail @damaged(name)
  }

  me = network.find(name) else panic("it's in the plan")
  var schedule = Schedule(network, me, min(until, @folder.plan.until)), left = answered
  while schedule.next() is some(turn) {
    if turn.member == me {
      if left == 0 { return schedule.prompt(turn) }
      left -= 1
    }

    if not @follow(edit schedule, turn) { return none }
  }

  if left > 0 { fail @damaged(name) }
  none
}

fn Snapshot.all_declarations(self) -> List<Declaration> {
  names = @folder.plan.names
  if names.first_where(name => not @declarations.has(name)) is some(member) { fail Lost { member } }
  names.map(name => @declarations[name])
}

// Takes a turn from its member's journal. Returns false if that step hadn't been taken.
fn Snapshot.follow(edit self, edit schedule: Schedule, turn: Turn) -> Bool {
  member = schedule.network.names[turn.member]
  found = @next_step(member) catch Damaged(_) { fail Lost { member } }
  step = found else {
    if @has_finished(member) { fail Lost { member } }
    return false
  }

  if step.prompt != schedule.prompt(turn) { fail @damaged(member) }
  schedule.record(turn, step.reply) catch _ { fail @damaged(member) }
  true
}

// Lets go of the other journals, and returns this member's at its first step.
pub fn Snapshot.into_reader(take self, name: Str) -> journal.Reader {
  @rewind(name)
  @readers.swap_remove(name) else panic("it has just been rewound")
}
