// One wrapper's view of the other wrappers, through their journals.
import file_watch
import io
import tasks
import ./done
import ./folder { Folder }
import ./joining
import ./journal
import ./liveness
import ./network { Declaration, are_unambiguous }
import ./protocol { Prompt, Reply }
import ./stopping
import ./timesheet { Instant }

// How often a wrapper that has finished looks whether the run is complete.
const glance = 20ms

// The run can't go on. The reason names whoever is responsible.
pub data Stopped { reason: Text }

pub type Peers {
  pub readonly folder: read Folder,
  watch: file_watch.TreeWatch,
  location: Text?,  // where the folder was when the watch began
  readers: Map<Text, journal.Reader> = Map(),
  declarations: Map<Text, Declaration> = Map(),
  finished: Set<Text> = Set(),  // as of the last check
}
  claim every name, reader in @readers { reader.member == name }
  claim every name, declaration in @declarations {
    declaration.name[..] == name and joining.admits(@folder, declaration)
  }

pub fn Peers.new(folder: Folder) -> Peers {
  Peers { watch: folder.watch(), location: folder.location(), folder }
}

// Waits until something in the folder has changed since the last call, but no longer than this.
pub fn Peers.wait_for_news(edit self, patience: Duration) {
  _ = tasks.limit_waits(patience, () => @watch.next()) catch io.Error { reason: :closed, .. } {
    fail Stopped { reason: @folder.lost_watch_reason() }
  }
}

// A watch costs something at every step that anyone takes, even if it's never read.
pub fn Peers.stop_watching(edit self) { @watch.close() }

// Waits without the watch until this member has finished, but no longer than `patience`.
pub fn Peers.wait_until_done(self, name: Str, patience: Duration) {
  if @folder.has_left(@location) { fail Stopped { reason: @folder.lost_watch_reason() } }
  tasks.limit_waits(patience, () => {
    while tasks.sleep(glance) is :woke and not done.is_marked(@folder, name) {}
  })
}

// Looks for newcomers, and returns the names of those that still haven't joined.
pub fn Peers.absentees(edit self) -> List<Text> {
  // Once nobody is absent, `check` looks at everyone.
  claim if succeeds and result.is_empty() {
    every name in @folder.plan.names { @readers.has(name) }
  }

  var absent = List<Text>()
  for name in @folder.plan.names {
    if @readers.has(name) { continue }
    if take joining.open_journal(@folder, name) is some((declaration, reader)) {
      @declarations[name] = declaration
      @readers[name] = reader
    } else {
      absent.push(name)
    }
  }

  absent
}

// Everyone's declaration, in the plan's order. Nobody may be absent.
pub fn Peers.all_declarations(self) -> List<Declaration> {
  claim result.map(member => member.name) == @folder.plan.names
  claim are_unambiguous(result)
  claim every member in result { joining.admits(@folder, member) }

  @folder.plan.names.map(name => @declarations[name])
}

// Returns the reply in a member's next step, or none if it hasn't published that yet. We have
// worked out the step's prompt too, so a journal that disagrees can't be trusted.
pub fn Peers.next_reply(edit self, name: Str, prompt: Prompt) -> Reply? {
  claim before journal.Reader.next_step(reader) { reader.member == name }
  claim journal.Reader.next_step.calls.size <= 1
  claim if succeeds {
    last journal.Reader.next_step returned found
      and result == found?.reply
      and (found is none or found?.prompt == prompt)
  }

  edit reader = @readers.get(name) else panic("everyone has joined")
  step = reader.next_step() else {
    if @finished.has(name) { fail reader.damaged() }
    return none
  }

  if step.prompt != prompt { fail reader.damaged() }
  step.reply
}

// When the member took the step that was last read.
pub fn Peers.stepped_at(self, name: Str) -> Instant? { @readers[name].totals.last_clock }

// Fails if anyone has stopped the run, or has died. A wrapper that leaves because of a stop looks
// dead too, but by then the first reason is in the folder, and that's the one that counts.
pub fn Peers.check(edit self) {
  claim if succeeds {
    stopping.first_reason returned none and liveness.status never returned :died
  }

  claim if succeeds {
    every member, _ in @readers { liveness.status(name: member) returned _ }
  }

  // It passes on the reason that was given, or else names the member that was found dead.
  claim if fails Stopped(stop) {
    (last stopping.first_reason returned some(reason) and stop.reason == reason)
      or any liveness.status(_, name, _) returned :died { stop.reason == "{name}'s wrapper died" }
  }

  if stopping.first_reason(@folder) is some(reason) { fail Stopped { reason } }
  for name, reader in @readers {
    match liveness.status(@folder, name, reader) {
      :died => fail Stopped { reason: "{name}'s wrapper died" }
      :finished => @finished.add(name)
      :running => {}
    }
  }
}

// The members that have yet to reach the end.
pub fn Peers.unfinished(self) -> List<Text> {
  claim if succeeds and result.is_empty() {
    every member in @folder.plan.names { done.is_marked(name: member) returned true }
  }

  @folder.plan.names.filter(name => not done.is_marked(@folder, name))
}
