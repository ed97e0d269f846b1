// The files that a run leaves behind for people.
import ./done { Mark, Marks }
import ./drafts
import ./folder { Folder }
import ./report
import ./stopping { Outcome }
import ./trace

// Every wrapper calls this when the run is over, so it doesn't matter which of them survive. The
// first does the work. The others wait for it, and repeat it only if its receipt no longer fits.
//
// A wrapper that saw the run completed passes the mark that it left, since the folder may have been
// cleared and used again by now.
pub fn save(folder: Folder, name: Str, own_mark: Mark?) {
  _lock = folder.files.lock()
  marks = done.read_marks(folder)
  outcome = stopping.outcome(folder, marks)
  if own_mark is not none and (marks.get(name) != own_mark or outcome is :unfinished) {
    fail folder.removed()
  }

  saved = folder.contents("receipt") else ""
  joined = folder.plan.names.filter(member => {
    member[..] == name or folder.has_journal(member) or has_joined(folder, saved, member)
  })

  if not saved.starts_with(identify(folder, outcome, marks)) {
    // The report is made first, so that nothing is saved if either finds damage.
    summary = report.of(folder, marks)
    _ = drafts.save(folder, "trace.txt", :replace, add => trace.write(folder, marks, add))
    _ = drafts.save(folder, "report.txt", :replace, add => add(summary))
  }

  receipt = "{identify(folder, outcome, marks)}joined {joined.join(" ")}\n"
  if receipt != saved {
    _ = drafts.save(folder, "receipt", :replace, add => add(receipt))
  }
}

// Identifies the files that now have the results' names, and the run that they're to show.
fn identify(folder: Folder, outcome: Outcome, marks: Marks) -> Text {
  var text = "{outcome}\n"
  if outcome is :complete {
    for name, mark in marks { text.add("{name}.done {mark.time else 0}\n") }
  }

  for name in ["trace.txt", "report.txt"] {
    text.add(match folder.files.stat(name) {
      some(file) => "{name} {file.inode} {file.size} {file.modified}\n"
      none => "{name} missing\n"
    })
  }

  text
}

// Says whether the member had joined when this receipt was saved. It's empty if there's none.
fn has_joined(folder: Folder, receipt: Str, name: Str) -> Bool {
  last_line = receipt.lines().last() else return false
  if last_line.strip_prefix("joined ") is some(names) { return names.words().has(name) }

  // An older build's doesn't say, but its report does.
  receipt.starts_with("complete")
    or report.shows_joined(folder.contents("report.txt") else "", name)
}

// Fails if the member has taken part in the folder's run, though its journal is gone.
pub fn check_unused(folder: Folder, name: Str) {
  if not folder.plan.names.any(member => member[..] == name) or folder.has_journal(name) { return }
  if done.is_marked(folder, name) or has_joined(folder, folder.contents("receipt") else "", name) {
    fail folder.used()
  }
}
