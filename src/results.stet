// The files that a run leaves behind for people.
import io
import ./folder { Folder }
import ./report
import ./trace

// Every wrapper calls this when the run is over, so it doesn't matter which of them survive. The
// first does the work, and the others wait for it.
pub fn save(folder: Folder) {
  _lock = io.lock("{folder.path}/")
  trace_file: Path = "{folder.path}/trace.txt"
  if not io.exists(trace_file) { io.save_with(trace_file, add => trace.write(folder, add)) }
  report_file: Path = "{folder.path}/report.txt"
  if not io.exists(report_file) { io.save(report_file, report.of(folder)) }
}
