// The files that a run leaves behind for people.
import ./folder { Folder }
import ./report
import ./trace

// Every wrapper calls this when the run is over, so it doesn't matter which of them survive. The
// first does the work, and the others wait for it.
pub fn save(folder: Folder) {
  files = folder.files
  _lock = files.lock()
  if not files.exists("trace.txt") {
    _ = folder.save_new("trace.txt", add => trace.write(folder, add))
  }

  if not files.exists("report.txt") {
    _ = folder.save_new("report.txt", add => add(report.of(folder)))
  }
}
