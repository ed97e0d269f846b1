// The combined trace: everyone's steps in the order of simulated time. It holds nothing that
// depends on real time.
import io
import ./audit { Audit }
import ./journal
import ./network { Declaration, Network, are_unambiguous }
import ./protocol { Step }
import ./stopping
import ./virtual_time { Time, in_seconds }

// A journal, and its first step that isn't in the trace yet.
type Source { name: Text, reader: journal.Reader, step: Step }

// How many messages the trace shows as sent and not yet as received, by their sender, receiver and
// time of arrival.
type InFlight { until: Time, counts: Map<(Text, Text, Time), Int> = Map() }

// Counts a member's step. Returns false if it received a message that the trace doesn't show as
// sent, and then nothing that it sent counts.
fn InFlight.admit(edit self, name: Text, step: Step) -> Bool {
  for batch in step.prompt.inbox.chunks_by(delivery => delivery.from[..]) {
    sent = @counts.swap_remove((batch[0].from, name, step.prompt.time)) else 0
    if sent < batch.size { return false }
  }

  for action in step.reply.actions {
    if action is :send(message) and message.arrival <= @until {
      @counts.increment((name, message.to, message.arrival))
    }
  }

  true
}

// Writes the trace of the steps that have been published so far. If that isn't the whole run, the
// last line says so. If a finished member has lost a step, it fails before it writes anything.
pub fn write(edit audit: Audit, add: fn([u8]) fails io.Error) {
  claim never uses journal.Reader.next_step except [Audit.next_step]

  audit.check_finished()
  outcome = stopping.outcome(audit.folder, audit.marks)
  var sources = open_sources(audit), in_flight = InFlight { until: audit.folder.plan.until }
  while sources.find_min_by(source => source.step.prompt.time) is some(earliest) {
    edit source = sources[earliest]

    // Journals that are still growing aren't all measured at the same moment. So a step may be here
    // without its cause, and then that member's part of the trace ends before it.
    if outcome is not :complete and not in_flight.admit(source.name, source.step) {
      _ = sources.remove(earliest)
      continue
    }

    add(lines(source.name, source.step))
    if audit.next_step(source.name, edit source.reader) is some(step) {
      source.step = step
    } else {
      _ = sources.remove(earliest)
    }
  }

  match outcome {
    :complete => {}
    :stopped(reason) => add("stopped: {reason}\n")
    :unfinished => add("unfinished\n")
  }
}

// They're in the network's order, which breaks ties so that a message is sent before it's received.
fn open_sources(audit: Audit) -> List<Source> {
  var declarations = List<Declaration>(), sources = List<Source>()
  for at, name in audit.folder.plan.names {
    invariant every member in declarations { audit.folder.plan.names[..at].has(member.name) }

    (declaration, opened) = audit.open_journal(name) else continue
    var reader = opened
    reader.ignore_additions()
    declarations.push(declaration)
    if audit.next_step(name, edit reader) is some(step) {
      sources.push(Source { name, reader, step })
    }
  }

  // If the network was refused, nobody has taken a step.
  network = Network(declarations) catch _ { return [] }
  sources.sort_by(source => network.find(source.name) else panic("it has declared itself"))
  sources
}

fn lines(name: Str, step: Step) -> Text {
  start = "{in_seconds(step.prompt.time)} {name}"
  var text = ""
  for delivery in step.prompt.inbox { text.add("{start} <- {delivery.from}: {delivery.text}\n") }
  for action in step.reply.actions {
    text.add(match action {
      :send(sent) => "{start} -> {sent.to} (due {in_seconds(sent.arrival)}): {sent.text}\n"
      :log(note) => "{start}: {note}\n"
    })
  }

  if step.reply.closing is :end { text.add("{start} ended the run\n") }
  text
}
