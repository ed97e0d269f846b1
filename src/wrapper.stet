// Takes one controller through a run.
import io
import ./controller { Controller, Fault, Program }
import ./folder { Folder }
import ./journal { Damaged }
import ./network { Declaration, InstantLoop, Network }
import ./peers { Peers }
import ./protocol { Prompt, Reply, Step }
import ./schedule { Breach, Schedule, Turn }

// The longest that a single wait lasts.
const patience = 100ms

// The run can't go on. The reason names whoever is responsible.
pub data Stopped { reason: Text }

type Wrapper {
  name: Text,
  folder: Folder,
  peers: Peers,
  journal: journal.Writer,
  controller: Controller,
}

// Returns when the controller has reached the end of the run.
pub fn take_part(folder: Folder, declaration: Declaration, program: Program) {
  var wrapper = Wrapper {
    name: declaration.name,
    folder,
    peers: Peers(folder),
    journal: folder.join(declaration),
    controller: Controller(),
  }

  wrapper.run(program) catch e {
    name = declaration.name
    reason = match e {
      InstantLoop(found) => "a loop has no delay: {found.names.join(" -> ")} -> {found.names[0]}"
      Fault(fault) => "{name}'s controller {fault.what}"
      Damaged(damaged) => "{name} found that {damaged.file} is damaged"
      io.Error(error) => "{name}'s wrapper failed: {error.unquoted()}"
    }

    wrapper.controller.stop()
    fail Stopped { reason }
  }
}

fn Wrapper.run(edit self, program: Program) {
  while not @peers.absentees().is_empty() { @wait_for_peers() }
  network = Network(@peers.all_declarations())
  me = network.names.find(@name) else panic("we have joined")
  var schedule = Schedule(network, me, @folder.plan.until)

  @controller.start(program)
  while schedule.next() is some(turn) {
    if turn.member == me { @step(edit schedule, turn) } else { @follow(edit schedule, turn) }
  }

  @controller.dismiss()
  while not @controller.exits_within(patience) {}
}

// Takes a step of our own. It's only published once it's known to keep our promises.
fn Wrapper.step(edit self, edit schedule: Schedule, turn: Turn) {
  prompt = schedule.prompt(turn)
  reply = @ask_controller(prompt)
  schedule.record(turn, reply) catch breach { fail Fault { what: describe(breach, turn) } }
  @journal.add_step(Step { prompt, reply })
}

fn Wrapper.ask_controller(edit self, prompt: Prompt) -> Reply {
  @controller.prompt(prompt)
  loop {
    if @controller.reply_within(patience) is some(reply) { return reply }
  }
}

// Follows a step of the member that holds us back, and waits for it if need be.
fn Wrapper.follow(edit self, edit schedule: Schedule, turn: Turn) {
  name = schedule.network.names[turn.member]
  prompt = schedule.prompt(turn)
  loop {
    if @peers.next_reply(name, prompt) is some(reply) {
      // Its own wrapper would never have published a breach.
      schedule.record(turn, reply) catch _ { fail Damaged { file: "{name}.journal" } }
      return
    }

    @wait_for_peers()
  }
}

fn Wrapper.wait_for_peers(edit self) {
  @controller.watch_during(() => @peers.wait_for_news(patience))
}

fn describe(breach: Breach, turn: Turn) -> Text {
  match breach {
    :not_a_neighbor(name) => "sent to {name} at time {turn.time}, with no delay declared for it"
    :too_soon(message, delay) =>
      "sent to {message.to} at time {turn.time} for time {message.arrival}, "
        + "but declared a delay of {delay} microseconds"
    :wake_not_later(wake) => "asked at time {turn.time} to wake at {wake}, which isn't later"
  }
}
