import clock { FakeRandom }
import system { FakeDisk }
import ./helpers { lines_of }
import ./network { Link }
import ./protocol { Action, Closing, Delivery, Message, Prompt, Reply, Step }
import ./timesheet { Timesheet }
import ./virtual_time { Time }

with Fs, Disk, FileInfo, FileControl = FakeDisk.new(), Random = FakeRandom.new()

fn new_cell() -> Folder {
  create("cell", Plan { names: ["belt", "lift"], until: 100 })
  open("cell")
}

fn belt() -> Declaration {
  Declaration { name: "belt", links: [Link { to: "lift", delay: 5 }] }
}

fn belt_reader(cell: Folder) -> journal.Reader {
  (declaration, reader) = cell.open_journal("belt") else panic("the belt has joined")
  expect declaration == belt()
  reader
}

fn sample_step() -> Step {
  Step {
    prompt: Prompt { time: 7, inbox: [Delivery { from: "lift", text: "idle" }] },
    reply: Reply {
      actions: [:send(Message { to: "lift", arrival: 12, text: "Tür" })],
      closing: :wake(100),
    },
  }
}

test "a member joins once, and is alive until its writer is gone" {
  cell = new_cell()
  expect cell.open_journal("belt") is none
  writer = cell.join(belt())
  reader = belt_reader(cell)
  expect cell.join(belt()) fails Unusable(e) and e.why == "belt has already joined this run"
  expect io.list_names("cell") == ["belt.journal", "plan.json"]
  expect not reader.is_abandoned()
  _ = take writer
  expect reader.is_abandoned() and belt_reader(cell).is_abandoned()
}

test "a declaration has to fit the plan" {
  cell = new_cell()
  declaration = each(
    Declaration { name: "arm", links: [] },
    Declaration { name: "belt", links: [Link { to: "arm", delay: 1 }] },
    Declaration { name: "belt", links: belt().links + belt().links },
  )
  expect cell.join(declaration) fails Unusable(_)
  expect io.list_names("cell") == ["plan.json"]
}

test "steps are read as they're added" {
  cell = new_cell()
  var writer = cell.join(belt())
  var reader = belt_reader(cell)
  for _ in 0..3 {
    expect reader.next_step() is none
    writer.add_step(sample_step(), Timesheet())
    expect reader.next_step() == sample_step()
  }
}

test "a step doesn't count until its last byte is there" {
  cell = new_cell()
  _writer = cell.join(belt())
  var reader = belt_reader(cell)
  file = io.open_to_write("cell/belt.journal")
  text = lines_of([sample_step()])
  for byte in text.bytes {
    expect reader.next_step() is none
    file.add([byte])
  }

  expect reader.next_step() == sample_step()
}

test "a journal with other lines in it is damaged" {
  cell = new_cell()
  _writer = cell.join(belt())
  io.open_to_write("cell/belt.journal").add(each("go\n", "time 1\nidle\n", "time 1\ngo\ngo\n"))
  var reader = belt_reader(cell)
  expect reader.next_step() fails Damaged(_)
}

test "a journal that has shrunk is damaged" {
  cell = new_cell()
  _writer = cell.join(belt())
  var reader = belt_reader(cell)
  io.open_to_write("cell/belt.journal").resize(0)
  expect reader.ignore_additions() fails Damaged(_)
}

test "any steps read back as they were written, with times between them" (
  parts: List<(Text, Time, Closing)>,
) {
  cell = new_cell()
  var writer = cell.join(belt())
  var steps = List<Step>(), times = Timesheet()
  times.add_wait("lift", 3us)
  for (any_text, time, closing) in parts {
    text = any_text.replace("\n", "\r")
    actions: List<Action> = [:send(Message { to: "lift", arrival: time, text }), :log(text)]
    step = Step {
      prompt: Prompt { time, inbox: List.filled(time % 3, Delivery { from: "lift", text }) },
      reply: Reply { actions, closing },
    }

    writer.add_times(times)
    writer.add_step(step, times)
    steps.push(step)
  }

  var reader = belt_reader(cell)
  for step in steps { expect reader.next_step() == step }
  expect reader.next_step() is none
  expect (reader.times.waited.get("lift") else 0s) == steps.size * 6us
}

test "any times read back in reverse, whatever the steps between them say" (
  parts: List<(Text, Time, u8)>,
) {
  cell = new_cell()
  var writer = cell.join(belt()), written = List<Timesheet>()
  for (text, instant, waited) in parts {
    var times = Timesheet(), step = sample_step()
    times.add_wait("lift", Int(waited) * 1us)
    times.clock = instant
    step.reply.actions.push(:log(text.replace("\n", "\r") + "\rclock 5"))
    writer.add_step(step, times)
    written.push(times)
  }

  io.open_to_write("cell/belt.journal").add(each("", "clock 7"))
  var reader = belt_reader(cell)
  while reader.next_step() is not none {}
  io.open_to_write("cell/belt.journal").add("\nclock 8\n")
  var reversed = reader.reversed()
  for times in reverse written { expect reversed.next() == times }
  expect reversed.next() is none
}

test "a journal that shrinks before it's read in reverse is damaged" {
  cell = new_cell()
  _writer = cell.join(belt())
  var reversed = belt_reader(cell).reversed()
  io.open_to_write("cell/belt.journal").resize(0)
  expect reversed.next() fails Damaged(_)
}

test "the first reason for a stop is the one that everyone gets" {
  cell = new_cell()
  expect cell.stop_reason() is none
  expect cell.stop("belt's controller exited") == "belt's controller exited"
  expect cell.stop("belt's wrapper died") == "belt's controller exited"
  expect cell.outcome(cell.marks()) == :stopped("belt's controller exited")
  expect io.list_names("cell") == ["plan.json", "stopped"]
}
