// A member's done mark is the file NAME.done, which its wrapper saves on reaching the end of the
// run. Its one line has the real time, the number of steps, and the simulated time of the last.
import ./drafts
import ./folder { Folder }
import ./journal { Extent }
import ./older
import ./timesheet { Instant }
import ./virtual_time

// When a member finished, and how far its journal went. Today's marks give both (see older.stet).
pub data Mark { time: Instant?, extent: Extent? }

pub fn save_mark(folder: Folder, name: Str, extent: Extent) -> Mark {
  time = Clock.monotonic_micros()
  line = "{time} {extent.steps} {extent.reached}\n"
  _ = drafts.save(folder, "{name}.done", :keep, add => add(line))
  Mark { time, extent }
}

// It's none if the member hasn't finished.
fn read_mark(folder: Folder, name: Str) -> Mark? {
  numbers = (try folder.contents("{name}.done")).words().map(word => virtual_time.parse(word))
  [time, some(steps), some(reached)] = numbers else return older.uncounted_mark(numbers)
  Mark { time, extent: Extent { steps, reached } }
}

// The marks of those that have finished. They have to be read before the journals that they vouch
// for.
pub type Marks = Map<Text, Mark>

pub fn read_marks(folder: Folder) -> Marks {
  var marks = Marks()
  for name in folder.plan.names { marks[name] = read_mark(folder, name) else continue }
  marks
}

// A replay only needs to know that another member has finished, so it doesn't mind if that one's
// mark can't be read.
pub fn read_marks_to_replay(folder: Folder, replayed: Str) -> Marks {
  var marks = Marks()
  for name in folder.plan.names {
    mark = read_mark(folder, name) catch e {
      if name[..] == replayed or not is_marked(folder, name) { fail e }
      Mark { time: none, extent: none }
    }

    marks[name] = mark else continue
  }

  marks
}

pub fn is_marked(folder: Folder, name: Str) -> Bool { folder.files.exists("{name}.done") }
