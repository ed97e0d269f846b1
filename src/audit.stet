// Decides whether a journal has lost a step. No trace, report or replay may pass off a finished
// member's record as whole when steps that it needs are missing (rule 14 in NOTES.md).
//
// A done mark says how many steps its member took, and when the last was. A trace or a report needs
// them all, and reads through an `Audit`.
import ./done { Marks }
import ./folder { Folder }
import ./joining
import ./journal
import ./network { Declaration }
import ./older
import ./protocol { Step }

// A run's journals, each held to its member's mark if it has one.
pub type Audit {
  pub readonly folder: read Folder,
  pub readonly marks: Marks,
  read_to_end: Set<Text> = Set(),
}

pub fn Audit.new(folder: Folder, take marks: Marks) -> Audit {
  older.check_uncounted(folder, marks)
  Audit { folder, marks }
}

// It's none if the member hasn't joined.
pub fn Audit.open_journal(self, name: Str) -> (Declaration, journal.Reader)? {
  claim if succeeds and result is some((declaration, reader)) {
    reader.member == name and declaration.name[..] == name and joining.admits(@folder, declaration)
  }

  found = joining.open_journal(@folder, name)
  if found is none and @marks.has(name) { fail @folder.damaged(name) }
  found
}

// Returns a member's next step, and fails if its journal ends anywhere but where its mark says.
pub fn Audit.next_step(self, name: Str, edit reader: journal.Reader) -> Step? {
  step = reader.next_step()
  if step is none and @marks.get(name)?.extent is some(all) and reader.extent != all {
    fail reader.damaged()
  }

  step
}

pub fn Audit.read_through(edit self, name: Str, edit reader: journal.Reader) {
  while @next_step(name, edit reader) is not none {}
  @read_to_end.add(name)
}

// Fails if any finished member has lost a step. It doesn't read a journal through a second time.
pub fn Audit.check_finished(edit self) {
  for name, mark in copy @marks {
    if mark.extent is none or @read_to_end.has(name) { continue }
    (_, opened) = @open_journal(name) else panic("it has a mark")
    var reader = opened
    @read_through(name, edit reader)
  }
}
