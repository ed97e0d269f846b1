// The shared folder, which is all that the wrappers of a run have in common.
import io
import json
import system
import ./plan { Plan }

pub type Folder { path: Path }

// A folder can't be used for what was asked. The text says why.
pub data Unusable { why: Text }

// Sets up a run. The folder has to be empty, so that nothing of an earlier run can be mistaken for
// part of this one.
pub fn create(path: Path, plan: Plan) {
  io.make_folders(path)
  if not io.list_names(path).is_empty() { fail Unusable { why: "{path.display()} isn't empty" } }
  io.save_new("{path}/plan.json", json.encode(plan) + "\n")
}
