// The files that a run leaves behind for people.
import ./folder { Folder }
import ./report
import ./trace

// Every wrapper calls this when the run is over, so it doesn't matter which of them survive. The
// first does the work, and the others wait for it.
pub fn save(folder: Folder) {
  files = folder.files
  _lock = files.lock()
  if not files.exists("trace.txt") {
    files.save_with("trace.txt", add => trace.write(folder, add))
  }

  if not files.exists("report.txt") { files.save("report.txt", report.of(folder)) }
}
