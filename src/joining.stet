// A member joins a run by publishing its journal, which begins with its declaration. This says who
// may do that, and finds those that have.
import io
import ./done
import ./drafts
import ./folder { Folder, Unusable }
import ./journal
import ./network { Declaration }
import ./receipt

// The member and its neighbors are all in this run, and each neighbor has one delay.
pub spec fn admits(folder: Folder, declaration: Declaration) -> Bool {
  folder.plan.names.has(declaration.name)
    and declaration.is_unambiguous()
    and every link in declaration.links { folder.plan.names.has(link.to) }
}

pub fn stranger_reason(folder: Folder, name: Str) -> Text {
  "{name} isn't in this run, which has {folder.plan.names.join(", ")}"
}

// Says what's wrong with a declaration, if anything.
fn objection(folder: Folder, declaration: Declaration) -> Text? {
  claim (result is none) == admits(folder, declaration)

  neighbors = declaration.links.map(link => link.to)
  if ([declaration.name] + neighbors).first_where(name => not folder.plan.names.has(name))
      is some(name) {
    return stranger_reason(folder, name)
  }

  repeated = try neighbors.first_where(name => neighbors.count(other => other == name) > 1)
  "the delay to {repeated} is declared twice"
}

// Fails if the member has taken part in the folder's run, though its journal is gone. A wrapper
// asks this before anything else.
pub fn check_unused(folder: Folder, name: Str) {
  if not folder.plan.has_member(name) or folder.has_journal(name) { return }
  if done.is_marked(folder, name) or receipt.load(folder).shows_joined(folder, name) {
    fail folder.used()
  }
}

// Enters a member in the run, which can be done only once for each name.
pub fn join(folder: Folder, declaration: Declaration) -> journal.Writer {
  // The journal is locked before it gets its name, or a newcomer could be taken for dead.
  claim before drafts.publish(_, _, _, _) { journal.Writer.new returned _ }

  if objection(folder, declaration) is some(why) { fail Unusable { why } }

  draft = drafts.new_name()
  writer = journal.Writer(folder.files.create_new(draft, none), declaration)
  if not drafts.publish(folder, draft, "{declaration.name}.journal", :keep) {
    fail Unusable { why: "{declaration.name} has already joined this run" }
  }

  writer
}

// Opens a member's journal, or returns none if it hasn't joined yet.
pub fn open_journal(folder: Folder, name: Str) -> (Declaration, journal.Reader)? {
  claim if succeeds and result is some((declaration, reader)) {
    reader.member == name and declaration.name[..] == name and admits(folder, declaration)
  }

  // This is asked first, since a member may join and finish at any moment.
  is_done = done.is_marked(folder, name)
  file = folder.files.open("{name}.journal") catch io.Error { reason: :missing, .. } {
    if is_done { fail folder.damaged(name) }
    return none
  }

  (declaration, reader) = journal.open(file)
  if declaration.name != name or objection(folder, declaration) is not none {
    fail reader.damaged()
  }

  (declaration, reader)
}
