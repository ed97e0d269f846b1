import exec { FakeExec, FakeStreams, Script, Scripts }
import system { FakeDisk }
import ./helpers { replying }

with Exec, Scripts = FakeExec.new(), Net = FakeStreams.new(), FileInfo = FakeDisk.new()

fn started(script: Script, notice: DeathNotice = :at_once) -> Controller {
  Exec.register("plc", script)
  var controller = Controller(notice)
  has_started = controller.start(Program { path: "plc", arguments: [] })
  expect has_started
  controller
}

fn Controller.step(edit self) -> Reply {
  @prompt(Prompt { time: 0 })
  loop {
    if @reply_within(100ms) is some(reply) { return reply }
  }
}

fn Controller.finish(edit self) {
  @dismiss()
  while not @exits_within(100ms) {}
}

test "a reply may come slowly and in pieces" {
  var controller = started(Script {
    steps: [:read_until("go\n"), :stdout("log a\nwa"), :sleep(1m), :stdout("ke 5\n"), :read_to_end],
  })

  expect controller.step() == Reply { actions: [:log("a")], closing: :wake(5) }
  controller.finish()
}

test "a clean exit is a fault only if another step is needed" {
  var controller = started(Script { steps: [:stdout("wake 5\nidle\n")] })
  expect controller.step() == Reply { closing: :wake(5) }
  controller.watch_during(() => { _ = tasks.sleep(1s) })
  expect controller.step() == Reply {}
  if each(true, false) {
    controller.finish()
  } else {
    expect controller.step() fails e and e.what == "exited before the end of the run"
  }
}

test "a death between steps is noticed" {
  var controller = started(Script { code: 3, steps: [:stdout("idle\n"), :sleep(1s)] })
  _ = controller.step()
  controller.watch_during(() => { _ = tasks.sleep(100ms) })
  expect controller.watch_during(() => { _ = tasks.sleep(2s) }) fails e
    and e.what == "exited with code 3"
}

test "a death can be held back until the replies before it have been read" {
  var controller = started(Script { code: 3, steps: [:stdout("wake 5\nidle\nlo")] }, :after_output)
  controller.watch_during(() => { _ = tasks.sleep(1s) })
  expect controller.has_exited
  expect controller.step() == Reply { closing: :wake(5) }
  expect controller.step() == Reply {}
  if each(true, false) {
    expect controller.step() fails e and e.what == "exited with code 3"
  } else {
    expect controller.finish() fails e and e.what == "exited with code 3"
  }
}

test "a stray line is a fault, during a step or after the last" {
  var controller = started(replying("idle\nHallo\n"))
  _ = controller.step()
  if each(true, false) {
    expect controller.step() fails e and e.what.starts_with(`wrote "Hallo", which isn't`)
  } else {
    expect controller.finish() fails e and e.what == `wrote "Hallo" after its last step`
  }
}

test "text after the last step is a fault, even if its line isn't finished" {
  stray = each("send b 5 late", "idle", " ", "\r")
  steps: List<exec.ScriptStep> =
    each([:stdout("idle\n{stray}")], [:stdout("idle\n"), :read_to_end, :stdout(stray)])
  var controller = started(Script { steps })
  _ = controller.step()
  expect controller.finish() fails e and e.what == "wrote \"{stray}\" after its last step"
}

test "a program that can't be run is a fault" {
  expect started(Script { runnable: false }) fails e
    and e.what == "can't be started: plc isn't a program"
}
