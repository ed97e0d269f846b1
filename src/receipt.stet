// The file `receipt` tells the other wrappers that the results have been saved. It looks like this:
//
//     complete                       the outcome, or stopped("REASON")
//     lift.done 371592880            when each member finished, if the run is complete
//     trace.txt INODE SIZE MODIFIED  which files were saved, or `missing` after the name
//     report.txt INODE SIZE MODIFIED
//     joined lift                    who has taken part, even if its journal is gone
import ./done { Marks }
import ./drafts
import ./folder { Folder }
import ./older
import ./plan { Name }
import ./stopping { Outcome }

// Its text is empty if none has been saved.
pub type Receipt { text: Text }

pub fn load(folder: Folder) -> Receipt { Receipt { text: folder.contents("receipt") else "" } }

// Says whether the files that now have the results' names were saved for this run and outcome.
pub fn Receipt.fits(self, folder: Folder, outcome: Outcome, marks: Marks) -> Bool {
  @text.starts_with(identify(folder, outcome, marks))
}

// Says whether the member had joined when this was saved.
pub fn Receipt.shows_joined(self, folder: Folder, name: Str) -> Bool {
  last_line = @text.lines().last() else return false
  names = last_line.strip_prefix("joined ") else return older.shows_joined(folder, @text, name)
  names.words().has(name)
}

// Saves a receipt for the results that are in the folder now, unless this one is the same.
pub fn Receipt.renew(self, folder: Folder, outcome: Outcome, marks: Marks, joined: [Name]) {
  text = "{identify(folder, outcome, marks)}joined {joined.join(" ")}\n"
  if text != @text {
    _ = drafts.save(folder, "receipt", :replace, add => add(text))
  }
}

// All the lines but the last.
fn identify(folder: Folder, outcome: Outcome, marks: Marks) -> Text {
  var text = "{outcome}\n"
  if outcome is :complete {
    for name, mark in marks { text.add("{name}.done {mark.time else 0}\n") }
  }

  for name in ["trace.txt", "report.txt"] {
    text.add(match folder.files.stat(name) {
      some(file) => "{name} {file.inode} {file.size} {file.modified}\n"
      none => "{name} missing\n"
    })
  }

  text
}
