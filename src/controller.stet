// The controller: a child process that takes prompts on its standard input, and replies on its
// standard output.
import children { Children }
import exec
import net
import system
import tasks
import unix
import ./protocol { BadLine, Lines, Prompt, Reply }

// How long a controller gets between SIGTERM and SIGKILL.
const grace = 2s

// A controller that's exiting closes its output first, and its exit is the better reason to give.
// So it gets this long to end, once a reply is needed that it can't write.
const time_to_exit = 2s

// The key of the only child.
const child = 0

pub data Program { path: Text, arguments: List<Text> }

// The text completes the sentence "its controller ...".
pub data Fault { what: Text }

pub fn Fault.reason(self, name: Str) -> Text { "{name}'s controller {@what}" }

// When an exit with anything but 0 is reported. If that waits until the controller's output has
// been used up, then which step it belongs to doesn't depend on when it was noticed.
pub type DeathNotice = at_once | after_output

// Its output is taken as one stream, and is only read during a step. So which step a line belongs
// to never depends on when it was written.
pub type Controller {
  process: Children<Int>,
  lines: Lines,
  notice: DeathNotice,
  reply: Reply = Reply {},  // the part of the current reply that has come
  has_exited: Bool = false,
  death: Fault? = none,
  exit_deadline: MonotonicTime = MonotonicTime.distant_future(),
}

pub fn Controller.new(notice: DeathNotice = :at_once) -> Controller {
  Controller { process: Children<Int>.new(system.no_limit), lines: Lines(), notice }
}

// Returns false if the runtime's limit on a launch ran out, as it can in a long pause. Whatever had
// started has then been killed without seeing a prompt, so it's safe to try again.
pub fn Controller.start(edit self, program: Program) -> Bool {
  options = exec.Start { input: :pipe, output: :pipe, error: :inherit, group: :tree(0s) }
  FileInfo.forget_causes()
  started = exec.start(exec.any_program(program.path, program.arguments), options)
  match started {
    :started(_) => {}
    // It's `busy` too if the system refuses, but then there's a cause.
    :failed(:busy) if FileInfo.take_cause(:busy) is none => return false
    :not_runnable => fail Fault { what: "can't be started: {program.path} isn't a program" }
    :failed(cause) => fail Fault { what: "can't be started: {program.path}: {cause}" }
  }

  is_first = @process.add(child, started, stop: exec.StopOptions { grace })
  if not is_first { panic("a controller is started once") }
  @process.pause(child, :output, true)
  true
}

// Begins a step. Call `reply_within` until it returns the reply.
pub fn Controller.prompt(edit self, prompt: Prompt) {
  claim before Children<Int>.send(_, _, bytes) { bytes == prompt.lines().bytes }
  claim Children.send.calls.size == 1

  // If its input is closed, it may still have replied. If not, we find that it has exited.
  if @process.send(child, prompt.lines()) is :full { panic("the queue has no limit") }
  @process.pause(child, :output, false)
}

pub fn Controller.reply_within(edit self, patience: Duration) -> Reply? {
  if @buffered_reply() is some(reply) { return reply }
  if @has_exited {
    fail @death else Fault { what: "exited before the end of the run" }
  }

  @check_output()
  @wait(patience)
  @buffered_reply()
}

// Fails if the reply that we need can never come, though the controller lives on.
fn Controller.check_output(edit self) {
  id = @process.child(child) else return
  output = Exec.stream(id, :output) else panic("its output is a pipe")

  // Children has no event for the end of a stream, but closes the pipe once it has read that far.
  if Net.is_open(output) { return }

  // The clock is read first, so that a pause of ours can't make a timely exit look late.
  now = Clock.monotonic()
  @exit_deadline = min(@exit_deadline, now + time_to_exit)
  if now >= @exit_deadline and not Exec.has_ended(id) { fail Fault { what: "closed its output" } }
}

fn Controller.buffered_reply(edit self) -> Reply? {
  while @next_line() is some(line) {
    is_last = @reply.add_line(line) catch e { fail unexpected(e) }
    if is_last {
      @process.pause(child, :output, true)
      return replace(edit @reply, Reply {})
    }
  }

  none
}

// Tells the controller that the run is over. Call `exits_within` until it returns true.
pub fn Controller.dismiss(edit self) {
  @process.close(child)
  @process.pause(child, :output, false)
}

pub fn Controller.exits_within(edit self, patience: Duration) -> Bool {
  if not @has_exited { @wait(patience) }
  if @next_line() is some(line) { fail after_last_step(line) }
  if @death is some(fault) { fail fault }
  if @has_exited and @lines.unfinished() is some(text) { fail after_last_step(text) }
  @has_exited
}

// Runs `wait`, which waits for something else. If the controller dies meanwhile, it cuts that short
// and fails.
pub fn Controller.watch_during<E>(edit self, wait: fn() fails E) {
  tasks.cancel_when_with(edit @process, wait, (edit process) => process.wait())
  @handle_events()
}

// Fails if the controller has died. It only waits for one that has ended, since the news of that
// comes after the rest of its output.
pub fn Controller.check(edit self, patience: Duration) {
  has_ended = @process.child(child) is some(id) and Exec.has_ended(id)
  @wait(if has_ended { patience } else { 0s })
}

pub fn Controller.stop(edit self) { @process.stop_all() }

fn Controller.wait(edit self, patience: Duration) {
  tasks.limit_waits(patience, () => @process.wait())
  @handle_events()
}

fn Controller.handle_events(edit self) {
  while @process.next() is some(event) {
    match event {
      :output(_, chunk) => @lines.add(chunk)
      :exited(_, result) => {
        // A clean exit only matters if another step is needed. Otherwise the outcome would depend
        // on whether we noticed it before the run ended.
        @has_exited = true
        if result.status is not :exited(0) { @death = Fault { what: describe(result.status) } }
        if @notice is :at_once and @death is some(fault) { fail fault }
      }
      :error(_, _) | :writable(_) => {}
    }
  }
}

fn Controller.next_line(edit self) -> Text? {
  @lines.next() catch e { fail unexpected(e) }
}

fn unexpected(bad: BadLine) -> Fault {
  Fault { what: "wrote {quoted(bad.line)}, which isn't a send, log, wake or idle line in UTF-8" }
}

fn after_last_step(text: Str) -> Fault {
  Fault { what: "wrote {quoted(text)} after its last step" }
}

fn quoted(line: Str) -> Text {
  shown = line.first_bytes(80)
  if shown == line { "\"{line}\"" } else { "\"{shown}...\"" }
}

fn describe(status: exec.ExitStatus) -> Text {
  match status {
    :exited(code) => "exited with code {code}"
    :killed(signal) => "was killed by signal {signal}"
    :needs_terminal => "tried to use the terminal"
    :failed(cause) => "was lost: {cause}"
    :not_runnable | :timed_out | :too_large | :canceled => panic("it has started, with no limits")
  }
}
