// The shared folder, which is all that the wrappers of a run have in common. This module opens it,
// and knows whether it still holds the same run. The other files each have their own.
//
//     plan.json     who takes part, and until when       plan.stet
//     NAME.journal  a member's declaration and steps     journal.stet and joining.stet
//     NAME.done     that member has reached the end      done.stet
//     stopped       why the run was stopped, if it was   stopping.stet
//     trace.txt     the combined trace, once it's over   trace.stet and results.stet
//     report.txt    who held whom back, likewise         report.stet and results.stet
//     receipt       those two have been saved            receipt.stet
//     .draft-N      a file that's being saved            drafts.stet
import file_watch
import io
import json
import unix
import ./journal { Damaged }
import ./plan { Plan }

// If it's removed or emptied and then set up again, a wrapper that's left over from the old run
// mustn't touch the new one. So a run is known by its plan's file, which is held open to keep
// another file from getting its inode.
pub type Folder {
  path: Path,
  pub readonly files: io.Folder,
  pub readonly plan: Plan,
  plan_file: io.File,
}

// A folder can't be used for what was asked. The text says why.
pub data Unusable { why: Text }

pub Unusable is Shown {
  fn text(self) -> Text { @why }
}

// Sets up a run. The folder has to be empty, so that nothing of an earlier run can be mistaken for
// part of this one.
pub fn create(path: Path, plan: Plan) {
  io.make_folders(path)
  if not io.list_names(path).is_empty() { fail Unusable { why: "{path.display()} isn't empty" } }
  io.save_new("{path}/plan.json", json.encode(plan) + "\n")
}

pub fn open(path: Path) -> Folder { open_by(path, () => io.Folder.open_to_edit(path)) }

// Nothing can be changed through this one.
pub fn open_to_read(path: Path) -> Folder { open_by(path, () => io.Folder.open_to_read(path)) }

fn open_by(path: Path, open_files: fn() -> io.Folder fails io.Error) -> Folder {
  {
    files = open_files()
    plan_file = files.open("plan.json")
    plan = json.try_decode<Plan>(text_of(plan_file))
      else fail Damaged { file: files.name_of("plan.json") }
    Folder { path, files, plan, plan_file }
  } catch io.Error { reason: :missing, .. } {
    fail Unusable { why: "{path.display()} has no run in it: set one up with `instep new`" }
  }
}

// Unlike `read_text`, this has no time limit that a pause could outlast.
fn text_of(file: io.File) -> Text {
  bytes = file.read_exact(0, file.size()) else fail file.error(:changed)
  bytes.into_text() else fail file.error(:not_utf8)
}

// Returns a file's text, or none if it's missing.
pub fn Folder.contents(self, name: Str) -> Text? {
  text_of(@files.open(name) catch io.Error { reason: :missing, .. } { return none })
}

pub fn Folder.watch(self) -> file_watch.TreeWatch { file_watch.watch_tree(@path, []) }

pub fn Folder.lost_watch_reason(self) -> Text { "{@path.display()} was moved or removed" }

// Where the folder is now, with links resolved, if the system can say.
pub fn Folder.location(self) -> Text? {
  if FileInfo.real_path_of(@files.handle) is :ok(path) { path } else { none }
}

// Says, without a watch, that it has left this location and that its path no longer leads to it.
pub fn Folder.has_left(self, location: Text?) -> Bool {
  @location() != location
    and not (io.stat(@path) is some(found)
      and @files.stat() is some(own)
      and found.is_same_file(own))
}

// Returns false once the run that was opened is gone, even if another has taken its place.
pub fn Folder.has_our_run(self) -> Bool {
  @files.stat("plan.json") is some(found) and found.is_same_file(@plan_file.stat())
}

pub fn Folder.removal_reason(self) -> Text { "{@path.display()} was removed or emptied" }

pub fn Folder.removed(self) -> Unusable { Unusable { why: @removal_reason() } }

pub fn Folder.used(self) -> Unusable {
  Unusable {
    why: "{@path.display()} has been used, and holds one run: set up another with `instep new`",
  }
}

// Fails unless all that has been opened so far belongs to the run whose plan we have.
pub fn Folder.check_same_run(self) {
  if not @has_our_run() { fail @removed() }
}

pub fn Folder.damaged(self, name: Str) -> Damaged {
  Damaged { file: @files.name_of("{name}.journal") }
}

pub fn Folder.has_journal(self, name: Str) -> Bool { @files.exists("{name}.journal") }
