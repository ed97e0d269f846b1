// The combined trace: everyone's steps in the order of simulated time. It holds nothing that
// depends on real time.
import io
import ./folder { Folder }
import ./journal
import ./network { Declaration, Network, are_unambiguous }
import ./protocol { Step }
import ./virtual_time { in_seconds }

// A journal, and its first step that isn't in the trace yet.
type Source { name: Text, reader: journal.Reader, step: Step }

// Writes the trace of the steps that have been published so far. If that isn't the whole run, the
// last line says so.
pub fn write(folder: Folder, add: fn([u8]) fails io.Error) {
  outcome = folder.outcome()
  var sources = open_sources(folder)
  while sources.find_min_by(source => source.step.prompt.time) is some(earliest) {
    edit source = sources[earliest]
    add(lines(source.name, source.step))
    if source.reader.next_step() is some(step) {
      source.step = step
    } else {
      _ = sources.remove(earliest)
    }
  }

  match outcome {
    :complete => {}
    :stopped(reason) => add("stopped: {reason}\n")
    :unfinished => add("unfinished\n")
  }
}

// They're in the network's order, which breaks ties so that a message is sent before it's received.
fn open_sources(folder: Folder) -> List<Source> {
  var declarations = List<Declaration>(), sources = List<Source>()
  for at, name in folder.plan.names {
    invariant every member in declarations { folder.plan.names[..at].has(member.name) }

    (declaration, opened) = folder.open_journal(name) else continue
    var reader = opened
    reader.ignore_additions()
    declarations.push(declaration)
    if reader.next_step() is some(step) { sources.push(Source { name, reader, step }) }
  }

  // If the network was refused, nobody has taken a step.
  network = Network(declarations) catch _ { return [] }
  sources.sort_by(source => network.find(source.name) else panic("it has declared itself"))
  sources
}

fn lines(name: Str, step: Step) -> Text {
  start = "{in_seconds(step.prompt.time)} {name}"
  var text = ""
  for delivery in step.prompt.inbox { text.add("{start} <- {delivery.from}: {delivery.text}\n") }
  for action in step.reply.actions {
    text.add(match action {
      :send(sent) => "{start} -> {sent.to} (due {in_seconds(sent.arrival)}): {sent.text}\n"
      :log(note) => "{start}: {note}\n"
    })
  }

  text
}
