// Saves files in a run's folder. Each is written as a draft and then given its name, so nobody sees
// it half written, and it can't end up in a later run.
import io
import ./folder { Folder }

const buffer_bytes = 64 << 10

pub fn new_name() -> Text { ".draft-{Random.below(1 << 60)}" }

// What becomes of a file that already has the name.
pub type Existing = keep | replace

// Gives a draft its name, or discards it and returns false if another file keeps that. Unlike
// `io.save_new`, this never waits for a rival, which might be paused.
pub fn publish(folder: Folder, draft: Str, name: Str, existing: Existing) -> Bool {
  claim before io.Folder.rename_new { last Folder.has_our_run returned true }
  claim before io.Folder.rename {
    existing is :replace and last Folder.has_our_run returned true
  }

  // This is asked once the draft exists. A new run needs an empty folder, so if one is set up
  // after that, there's no draft left to rename.
  if not folder.has_our_run() {
    folder.files.remove(draft)
    fail folder.removed()
  }

  {
    match existing {
      :keep => folder.files.rename_new(draft, name)
      :replace => folder.files.rename(draft, name)
    }
  } catch e {
    folder.files.remove(draft)
    if e.reason is :exists { return false }
    fail e
  }

  true
}

// Saves what `fill` adds as a whole file, or returns false if another keeps the name. Unlike
// `io.save`, this has no time limit that a pause could outlast.
pub fn save<E>(
  folder: Folder,
  name: Str,
  existing: Existing,
  fill: fn(fn([u8]) fails io.Error) fails E | io.Error,
) -> Bool {
  draft = new_name()
  file = folder.files.create_new(draft, none)
  write_out(file, fill) catch e {
    folder.files.remove(draft)
    fail e
  }

  publish(folder, draft, name, existing)
}

fn write_out<E>(file: io.File, fill: fn(fn([u8]) fails io.Error) fails E | io.Error) {
  var pending = List<u8>()
  fill(bytes => {
    pending.extend(bytes)
    if pending.size >= buffer_bytes { file.add(replace(edit pending, [])) }
  })

  file.add(pending)
  file.sync()
}
