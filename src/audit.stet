// Decides whether a journal has lost a step. No trace, report or replay may pass off a finished
// member's record as whole when steps that it needs are missing (rule 14 in NOTES.md).
//
// A done mark says how many steps its member took, and when the last was. A trace or a report needs
// them all, and reads through an `Audit`. A replay only needs one member's, up to some time, and
// asks `check_replay`.
import ./done { Mark, Marks }
import ./folder { Folder }
import ./joining
import ./journal
import ./network { Declaration }
import ./older
import ./protocol { Prompt, Step }
import ./snapshot { Gap, Snapshot }
import ./virtual_time { Time }

// A run's journals, each held to its member's mark if it has one.
pub type Audit {
  pub readonly folder: read Folder,
  pub readonly marks: Marks,
  read_to_end: Set<Text> = Set(),
}

pub fn Audit.new(folder: Folder, take marks: Marks) -> Audit {
  older.check_uncounted(folder, marks)
  Audit { folder, marks }
}

// It's none if the member hasn't joined.
pub fn Audit.open_journal(self, name: Str) -> (Declaration, journal.Reader)? {
  claim if succeeds and result is some((declaration, reader)) {
    reader.member == name and declaration.name[..] == name and joining.admits(@folder, declaration)
  }

  found = joining.open_journal(@folder, name)
  if found is none and @marks.has(name) { fail @folder.damaged(name) }
  found
}

// Returns a member's next step, and fails if its journal ends anywhere but where its mark says.
pub fn Audit.next_step(self, name: Str, edit reader: journal.Reader) -> Step? {
  step = reader.next_step()
  if step is none and @marks.get(name)?.extent is some(all) and reader.extent != all {
    fail reader.damaged()
  }

  step
}

pub fn Audit.read_through(edit self, name: Str, edit reader: journal.Reader) {
  while @next_step(name, edit reader) is not none {}
  @read_to_end.add(name)
}

// Fails if any finished member has lost a step. It doesn't read a journal through a second time.
pub fn Audit.check_finished(edit self) {
  for name, mark in copy @marks {
    if mark.extent is none or @read_to_end.has(name) { continue }
    (_, opened) = @open_journal(name) else panic("it has a mark")
    var reader = opened
    @read_through(name, edit reader)
  }
}

// The steps in a member's journal, up to a replay's `until`. If it reaches the limit, no further
// step can come by then and within the run. If it breaks off, it ends before that, in a step that
// had been begun.
pub data Tally { steps: Size, reaches_limit: Bool, breaks_off: Bool = false }

// Fails if the tally may lack a step that the member took by `until`. Otherwise it returns the
// unanswered step that comes next, if the record settles one.
pub fn check_replay(
  edit snapshot: Snapshot,
  marks: Marks,
  name: Str,
  tally: Tally,
  until: Time,
) -> Prompt? {
  mark = marks.get(name)
  is_counted = mark?.extent is some(all) and all.reached <= until
  if is_counted and mark?.extent?.steps != tally.steps { fail snapshot.damaged(name) }

  // If the member's own journal is known to have all the steps, the others are just a check on it.
  unanswered = snapshot.retrace(name, tally.steps, until) catch Gap(gap) {
    if is_loss(gap, marks, name)
        and not (is_counted or shows_all_steps(edit snapshot, name, mark, tally, until)) {
      fail snapshot.damaged(gap.member)
    }

    none
  }

  // If no further step can come, one that the other journals call for has been lost.
  if (tally.reaches_limit or mark is not none) and unanswered is not none {
    fail snapshot.damaged(name)
  }

  unanswered
}

// A step that isn't there may just not have been taken yet. But a member that has finished has
// taken all of its own, and has read all that it needed of the others.
fn is_loss(gap: Gap, marks: Marks, replayed: Str) -> Bool {
  gap.is_unreadable or marks.has(gap.member) or marks.has(replayed)
}

// Says whether the tally has all the steps up to `until`, where no mark gives their number.
fn shows_all_steps(
  edit snapshot: Snapshot,
  name: Str,
  mark: Mark?,
  tally: Tally,
  until: Time,
) -> Bool {
  if mark is none { return tally.reaches_limit }
  all = mark?.extent else return older.shows_all_steps(edit snapshot, name, tally, until)

  // The journal may have been cut after `until`. But a step that's gone from its middle could have
  // been at any time.
  found = snapshot.measure(name)
  tally.reaches_limit and (found == all or found.reached < all.reached)
}
