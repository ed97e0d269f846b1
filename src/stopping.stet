// Any wrapper can stop the run, by saving its reason in the file `stopped`.
import ./done { Marks }
import ./drafts
import ./folder { Folder }

// Stops the run, unless it has been stopped already. Returns the first reason that anyone gave.
pub fn stop(folder: Folder, reason: Str) -> Text {
  if first_reason(folder) is some(first) { return first }
  is_first = drafts.save(folder, "stopped", :keep, add => add("{reason}\n"))
  if is_first { reason } else { first_reason(folder) else reason }
}

// It's none if the run hasn't been stopped.
pub fn first_reason(folder: Folder) -> Text? {
  if not folder.has_our_run() { return folder.removal_reason() }
  copy (try folder.contents("stopped")).trim_suffix("\n")
}

pub type Outcome = complete | stopped(Text) | unfinished

pub fn outcome(folder: Folder, marks: Marks) -> Outcome {
  if first_reason(folder) is some(reason) { return :stopped(reason) }
  if folder.plan.names.all(name => marks.has(name)) { :complete } else { :unfinished }
}
