import system { FakeDisk }
import ./helpers { lines_of }
import ./network { Link }
import ./protocol { Action, Closing, Delivery, Message }

with Fs, Disk, FileInfo, FileControl = FakeDisk.new()

fn belt() -> Declaration {
  Declaration { name: "belt", links: [Link { to: "lift", delay: 5 }] }
}

fn journal_file() -> io.File { io.open_to_write("belt.journal") }

fn new_writer() -> Writer { Writer(journal_file(), belt()) }

fn new_reader() -> Reader {
  (declaration, reader) = open(io.open("belt.journal"))
  expect declaration == belt()
  reader
}

fn sample_step() -> Step {
  Step {
    prompt: Prompt { time: 7, inbox: [Delivery { from: "lift", text: "idle" }] },
    reply: Reply {
      actions: [:send(Message { to: "lift", arrival: 12, text: "Tür" })],
      closing: :wake(100),
    },
  }
}

test "steps are read as they're added" {
  var writer = new_writer()
  var reader = new_reader()
  for _ in 0..3 {
    expect reader.next_step() is none
    writer.add_step(sample_step(), Timesheet())
    expect reader.next_step() == sample_step()
  }
}

test "a step doesn't count until its last byte is there" {
  _writer = new_writer()
  var reader = new_reader()
  file = journal_file()
  text = lines_of([sample_step()])
  for byte in text.bytes {
    expect reader.next_step() is none
    file.add([byte])
  }

  expect reader.next_step() == sample_step()
}

test "a journal with other lines in it is damaged" {
  _writer = new_writer()
  journal_file().add(each("go\n", "time 1\nidle\n", "time 1\ngo\ngo\n"))
  var reader = new_reader()
  expect reader.next_step() fails Damaged(_)
}

test "a journal that has shrunk is damaged" {
  _writer = new_writer()
  var reader = new_reader()
  journal_file().resize(0)
  expect reader.ignore_additions() fails Damaged(_)
}

test "any steps read back as they were written, with times between them" (
  parts: List<(Text, Time, Closing)>,
) {
  var writer = new_writer()
  var steps = List<Step>(), times = Timesheet()
  times.add_wait("lift", 3us)
  for (any_text, time, closing) in parts {
    text = any_text.replace("\n", "\r")
    actions: List<Action> = [:send(Message { to: "lift", arrival: time, text }), :log(text)]
    step = Step {
      prompt: Prompt { time, inbox: List.filled(time % 3, Delivery { from: "lift", text }) },
      reply: Reply { actions, closing },
    }

    writer.add_times(times)
    writer.add_step(step, times)
    steps.push(step)
  }

  var reader = new_reader()
  for step in steps { expect reader.next_step() == step }
  expect reader.next_step() is none
  expect (reader.totals.waits.get("lift") else 0s) == steps.size * 6us
}

test "any times read back in reverse, whatever the steps between them say" (
  parts: List<(Text, Time, u8, Bool)>,
) {
  var writer = new_writer(), written = List<Entry>()
  for (text, instant, waited, is_stalled) in parts {
    var times = Timesheet(), step = sample_step()
    times.add_wait("lift", Int(waited) * 1us)
    times.clock = instant
    if is_stalled { times.note_stall("lift", instant) }
    step.reply.actions.push(:log(text.replace("\n", "\r") + "\rclock 5"))
    writer.add_step(step, times)
    if times.stall is some(stall) {
      written.push(:stalled(stall, Map.of_pairs([("lift", Int(waited) * 1us)])))
    }

    written.push(:clock(instant))
  }

  journal_file().add(each("", "clock 7"))
  var reader = new_reader()
  while reader.next_step() is not none {}
  journal_file().add("\nclock 8\n")
  var reversed = reader.reversed()
  for entry in reverse written { expect reversed.next() == entry }
  expect reversed.next() is none
}

test "a journal that shrinks before it's read in reverse is damaged" {
  _writer = new_writer()
  var reversed = new_reader().reversed()
  journal_file().resize(0)
  expect reversed.next() fails Damaged(_)
}
