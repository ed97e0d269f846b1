// The files that a run leaves behind for people.
import ./folder { Folder, Outcome }
import ./report
import ./trace

// Every wrapper calls this when the run is over, so it doesn't matter which of them survive. The
// first does the work. The others wait for it, and repeat it only if its receipt no longer fits.
pub fn save(folder: Folder) {
  _lock = folder.files.lock()
  marks = folder.marks()
  outcome = folder.outcome(marks)
  if folder.contents("receipt") == receipt(folder, outcome) { return }

  // The report is made first, so that nothing is saved if either finds damage.
  summary = report.of(folder, marks)
  _ = folder.save("trace.txt", :replace, add => trace.write(folder, marks, add))
  _ = folder.save("report.txt", :replace, add => add(summary))
  _ = folder.save("receipt", :replace, add => add(receipt(folder, outcome)))
}

// Identifies the files that now have the results' names, and the outcome that they're to show.
fn receipt(folder: Folder, outcome: Outcome) -> Text {
  var text = "{outcome}\n"
  for name in ["trace.txt", "report.txt"] {
    file = folder.files.stat(name) else continue
    text.add("{name} {file.inode} {file.size} {file.modified}\n")
  }

  text
}
