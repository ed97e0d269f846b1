// Takes one controller through a run.
import io
import system
import ./controller { Controller, Fault, Program }
import ./done { Mark }
import ./folder { Folder, Unusable }
import ./joining
import ./journal { Damaged }
import ./network { Declaration, InstantLoop, Network }
import ./peers { Peers, Stopped }
import ./protocol { Prompt, Reply, Step }
import ./schedule { Breach, Schedule, Turn }
import ./stopping
import ./timesheet { Timesheet }

// How often we look for deaths. No single wait lasts longer.
const patience = 100ms

// Nothing times out, so after this long we say what we're waiting for.
const long_wait = 5s

type Wrapper {
  name: Text,
  folder: read Folder,
  peers: Peers,
  journal: journal.Writer,
  controller: Controller,
  times: Timesheet,
  next_check: MonotonicTime = MonotonicTime.distant_past(),
}
  claim @peers.folder.plan == @folder.plan
  // A stop or a death that has been noticed is never ignored.
  claim every method except [stop] {
    if succeeds { Peers.check never failed }
  }

// Returns our own done mark, when every member has reached the end of the run.
pub fn take_part(folder: Folder, declaration: Declaration, program: Program) -> Mark {
  claim before joining.join(_, joined) { joined == declaration }
  claim before Wrapper.run(wrapper, _) { wrapper.name == declaration.name[..] }

  // Whatever goes wrong stops the run, and a controller's fault stops it with that one's name.
  claim if succeeds { Wrapper.run returned _ }
  claim after Wrapper.run(_, _) failed _ { stopping.stop called }
  claim before stopping.stop(_, reason) {
    every Wrapper.run(_, _) failed e {
      (if e is Fault(fault) { reason == "{declaration.name}'s controller {fault.what}" })
        and if e is Stopped(stop) { reason == stop.reason }
    }
  }

  name = declaration.name
  joining.check_unused(folder, name)
  var wrapper = Wrapper {
    name,
    folder,
    peers: Peers(folder),
    journal: joining.join(folder, declaration),
    controller: Controller(),
    times: Timesheet(),
  }

  wrapper.run(program) catch e {
    fail wrapper.stop(match e {
      Stopped(stop) => stop.reason
      InstantLoop(found) => "a loop has no delay: {found.names.join(" -> ")} -> {found.names[0]}"
      Fault(fault) => fault.reason(name)
      Unusable(unusable) => unusable.why
      Damaged(damaged) => "{name} found that {damaged}"
      io.Error(error) => "{name}'s wrapper failed: {error.unquoted()}"
    })
  }
}

// The reason is published while we still hold our journal, so that the others report it and not
// our own departure.
fn Wrapper.stop(edit self, reason: Str) -> Stopped {
  first_reason = stopping.stop(@folder, reason) catch e {
    Log.line("instep: can't tell the others why the run has stopped: {e}")
    copy reason
  }

  @controller.stop()
  Stopped { reason: first_reason }
}

fn Wrapper.run(edit self, program: Program) -> Mark {
  // No controller starts until the network has been accepted.
  claim before Controller.start(_, _) { Network.new returned _ }

  // However often a launch is repeated, we keep watch in between.
  claim before Controller.start(_, _) {
    after Controller.start(_, _) returned _ { Wrapper.keep_watch returned _ }
  }

  // The schedule is our own, for the network that was declared and the end that was planned.
  claim before Schedule.new(network, me, until) {
    last Wrapper.meet returned declared
      and network == declared
      and network.names.get(me) is some(name)
      and name[..] == old @name
      and until == old @folder.plan.until
  }

  claim if succeeds { Schedule.new.calls.size == 1 and Wrapper.finish returned _ }

  // Every step goes through `step` or `follow`, so their claims cover the whole run.
  claim never uses Controller.prompt except [Wrapper.step]
  claim never uses journal.Writer.add_step except [Wrapper.step]
  claim never uses journal.Reader.next_step except [Wrapper.follow]
  claim never uses Schedule.record except [Wrapper.step, Wrapper.follow]

  network = @meet()
  me = network.find(@name) else panic("we have joined")
  var schedule = Schedule(network, me, @folder.plan.until)

  while not @controller.start(program) { @keep_watch() }
  while schedule.next() is some(turn) {
    if turn.member == me { @step(edit schedule, turn) } else { @follow(edit schedule, turn) }
    @keep_watch()
  }

  @finish(schedule)
}

// Waits for everyone to join, and puts their declarations together.
fn Wrapper.meet(edit self) -> Network {
  claim if succeeds { last Peers.absentees returned absent and absent.is_empty() }

  // The network holds what was declared, by everyone in the plan and about nobody else.
  claim if succeeds {
    last Peers.all_declarations returned declarations
      and declarations.map(member => member.name) == @folder.plan.names
      and result.is_declared_by(declarations)
      and every member in declarations { result.has_neighbors_of(member) }
  }

  var reminder = Reminder()
  loop {
    absent = @peers.absentees()
    if absent.is_empty() { break }
    if reminder.is_due() { @say_waiting("{absent.join(", ")} to join") }
    @wait_for_peers()
  }

  @peers.check()
  Network(@peers.all_declarations())
}

// Sees the controller out, and waits for the others, since the run may yet be stopped.
fn Wrapper.finish(edit self, schedule: Schedule) -> Mark {
  proved require schedule.next() is none
  claim before done.save_mark(_, name, _) {
    name == old @name and last Controller.exits_within returned true
  }

  // The run is only complete if every member has reached the end.
  claim if succeeds { last Peers.unfinished returned left and left.is_empty() }

  @controller.dismiss()
  var reminder = Reminder()
  while not @controller.exits_within(patience) {
    if reminder.is_due() {
      @say_waiting("its controller to exit at the end of its input")
    }

    @keep_watch()
  }

  @publish_times()
  @journal.sync()
  mark = done.save_mark(@folder, @name, @journal.extent)
  @peers.stop_watching()
  while @peers.unfinished() is [name, ..] {
    if not @folder.has_journal(@name) { fail @folder.damaged(@name) }
    @times.clock = Clock.monotonic_micros()  // The others may be paused, and unable to say it.
    @peers.wait_until_done(name, patience)
    @keep_watch()
  }

  @peers.check()  // Those marks could have been a later run's.
  mark
}

// Takes a step of our own. It's only published once it's known to keep our promises.
fn Wrapper.step(edit self, edit schedule: Schedule, turn: Turn) {
  proved require turn.member == schedule.me and schedule.next() == turn
  claim before journal.Writer.add_step(_, step, _) { Schedule.record(reply: step.reply) returned _ }

  // The controller is told what the schedule worked out, and its own reply is what counts.
  spec expected = (old schedule).prompt(turn)
  claim before Controller.prompt(_, prompt) { prompt == expected }
  claim before Schedule.record(_, recorded, reply) {
    recorded == turn and last Controller.reply_within returned some(answer) and reply == answer
  }

  // That step is published, once.
  claim before journal.Writer.add_step(_, step, _) { step.prompt == expected }
  claim Controller.prompt.calls.size <= 1 and journal.Writer.add_step.calls.size <= 1
  claim if succeeds {
    Controller.prompt returned _ and journal.Writer.add_step returned _
  }

  prompt = schedule.prompt(turn)
  reply = @ask_controller(prompt)
  schedule.record(turn, reply) catch breach { fail Fault { what: breach.describe(turn.time) } }
  @journal.add_step(Step { prompt, reply }, replace(edit @times, Timesheet()))
}

fn Wrapper.ask_controller(edit self, prompt: Prompt) -> Reply {
  @controller.prompt(prompt)
  var reminder = Reminder()
  loop {
    started = Clock.monotonic()
    answer = @controller.reply_within(patience)
    @times.add_busy(Clock.monotonic() - started)
    @times.clock = Clock.monotonic_micros()
    if answer is some(reply) { return reply }
    if reminder.is_due() { @say_waiting("its controller's reply at time {prompt.time}") }
    @keep_watch()
  }
}

// Follows a step of the member that holds us back, and waits for it if need be.
fn Wrapper.follow(edit self, edit schedule: Schedule, turn: Turn) {
  proved require turn.member != schedule.me and schedule.next() == turn

  // The reply comes from that member's journal, in answer to the prompt that we worked out.
  claim before Peers.next_reply(_, name, prompt) {
    name == (old schedule).network.names[turn.member][..] and prompt == (old schedule).prompt(turn)
  }

  claim before Schedule.record(_, recorded, reply) {
    recorded == turn and last Peers.next_reply returned some(published) and reply == published
  }

  // No step is read and then passed over.
  claim before Peers.next_reply(_, _, _) { Peers.next_reply never returned some(_) }
  claim if succeeds { Schedule.record returned _ }

  // We only wait if the step isn't there, and the wait is recorded as one for that member. Who is
  // to blame for it is only worked out for the report.
  claim never uses Wrapper.wait_for_peers except [Wrapper.wait_for_step]
  claim before Wrapper.wait_for_step(_, name) {
    name == (old schedule).network.names[turn.member][..] and last Peers.next_reply returned none
  }

  // A stall only ever names a member whose step we need, so the report's chains follow real waits.
  claim before Timesheet.note_stall(_, awaited, _) {
    awaited == (old schedule).network.names[turn.member][..]
      and (Schedule.record returned _ or last Peers.next_reply returned none)
  }

  name = schedule.network.names[turn.member]
  prompt = schedule.prompt(turn)
  var reminder = Reminder()
  loop {
    asked = Clock.monotonic_micros()
    if @peers.next_reply(name, prompt) is some(reply) {
      // Its own wrapper would never have published a breach.
      schedule.record(turn, reply) catch _ { fail @folder.damaged(name) }

      // A stall ends when the step is taken, however late we come to read it.
      if @times.stall is not none and @peers.stepped_at(name) is some(time) {
        @times.note_stall(name, time)
      }

      return
    }

    if reminder.is_due() { @say_waiting("{name}'s step at time {turn.time}") }
    @times.note_stall(name, asked)
    @wait_for_step(name)
  }
}

fn Wrapper.wait_for_step(edit self, name: Str) {
  claim before Timesheet.add_wait(_, awaited, time) { awaited == name and time <= patience }
  claim if succeeds { Timesheet.add_wait.calls.size == 1 }

  // A wait only outlasts its limit if we were paused, and then we weren't waiting for anyone.
  started = Clock.monotonic()
  @wait_for_peers()
  @times.add_wait(name, min(Clock.monotonic() - started, patience))
}

fn Wrapper.wait_for_peers(edit self) {
  claim before Peers.wait_for_news(_, limit) { limit <= patience }
  claim if succeeds { Wrapper.keep_watch returned _ }

  @controller.watch_during(() => @peers.wait_for_news(patience))
  @keep_watch()
}

// Every loop calls this, so that a stop is noticed whatever we're doing.
fn Wrapper.keep_watch(edit self) {
  claim if succeeds {
    last Clock.monotonic returned now
      and if Peers.check returned _ {
        @next_check == now + patience
      } else {
        now < @next_check == old @next_check
      }
  }

  // A look for deaths covers our own controller, which no other wrapper can see.
  claim if succeeds {
    Peers.check never called or Controller.handle_events returned _
  }

  if Clock.monotonic() < @next_check { return }
  @publish_times()
  @peers.check()
  @controller.check(patience)
  @next_check = Clock.monotonic() + patience
}

fn Wrapper.publish_times(edit self) {
  @journal.add_times(@times)
  @times.mark_published()
}

fn Wrapper.say_waiting(self, what: Str) {
  Log.line("instep: {system.unquoted_line("{@name} is waiting for {what}")}")
}

// Falls due once, when a wait has become a long one.
type Reminder { at: MonotonicTime }

fn Reminder.new() -> Reminder { Reminder { at: Clock.monotonic() + long_wait } }

fn Reminder.is_due(edit self) -> Bool {
  if Clock.monotonic() < @at { return false }
  @at = MonotonicTime.distant_future()
  true
}
