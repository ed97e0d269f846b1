// The files that a run leaves behind for people.
import ./audit { Audit }
import ./done { Mark }
import ./drafts
import ./folder { Folder }
import ./receipt
import ./report
import ./stopping
import ./trace

// Every wrapper calls this when the run is over, so it doesn't matter which of them survive. The
// first does the work. The others wait for it, and repeat it only if its receipt no longer fits.
//
// A wrapper that saw the run completed passes the mark that it left, since the folder may have been
// cleared and used again by now.
pub fn save(folder: Folder, name: Str, own_mark: Mark?) {
  _lock = folder.files.lock()
  marks = done.read_marks(folder)
  outcome = stopping.outcome(folder, marks)
  if own_mark is not none and (marks.get(name) != own_mark or outcome is :unfinished) {
    fail folder.removed()
  }

  saved = receipt.load(folder)
  joined = folder.plan.names.filter(member => {
    member[..] == name or folder.has_journal(member) or saved.shows_joined(folder, member)
  })

  if not saved.fits(folder, outcome, marks) {
    // The report is made first, so that nothing is saved if either finds damage.
    var audit = Audit(folder, marks)
    summary = report.of(edit audit)
    _ = drafts.save(folder, "trace.txt", :replace, add => trace.write(edit audit, add))
    _ = drafts.save(folder, "report.txt", :replace, add => add(summary))
  }

  saved.renew(folder, outcome, marks, joined)
}
