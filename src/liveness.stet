// Tells a wrapper that has died from one that's only paused, or has finished.
import ./done
import ./folder { Folder }
import ./journal

pub type Status = running | finished | died

// A wrapper marks itself done before it lets go of its journal. So these have to be asked in the
// opposite order, or one that finished between the two questions would seem to have died.
pub fn status(folder: Folder, name: Str, reader: journal.Reader) -> Status {
  proved require reader.member == name
  claim before done.is_marked(_, asked) { asked == name and journal.Reader.is_abandoned returned _ }
  claim if succeeds {
    last journal.Reader.is_abandoned returned is_gone
      and last done.is_marked returned is_done
      and (result is :died) == (is_gone and not is_done)
  }

  is_gone = reader.is_abandoned()
  if done.is_marked(folder, name) { :finished } else if is_gone { :died } else { :running }
}
