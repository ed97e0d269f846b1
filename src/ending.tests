// These tests let controllers end whole runs, by answering a step with `end`.
import exec { Script }
import server/scenarios { read_file, run_command, start_command, wait }
import ./helpers { expect_stop, idle, replying }
import ./machines { start_and_pause, with_factory }
import ./model { Member, SmallDelay }

with scenarios

test "in any network, a run ends where a central clock would end it, whoever is paused" (
  links: List<(Member, Member, SmallDelay)>,
  enders: [Member; 2],
  seed: u8,
  victim: Member,
  moment: u8,
) {
  set_time_limit(120s)
  with_factory(() => {
    members = model.with_enders(model.loopless(links), enders)
    wrappers = start_and_pause(members, seed, victim, moment)
    wait(300ms)
    wrappers[victim].signal(:cont)
    for wrapper in wrappers { expect wrapper.wait_for_exit(1m) == 0 }
    order = model.order(members)
    expect read_file("cell/trace.txt") == model.trace(members, seed, 5, order.map(name => name[..]))
  })
}

test "two that end the run at the same time each get their line" {
  with_factory(() => {
    Exec.register("plc", replying("end\n"))
    _ = run_command("new two a b")
    wrappers = ["a", "b"].map(name => start_command("run two {name} --may-end -- plc"))
    for wrapper in wrappers { expect wrapper.wait_for_exit(1m) == 0 }
    expect read_file("two/trace.txt") == "0.000000 a ended the run\n0.000000 b ended the run\n"
  })
}

test "a controller that ends the run can still stop it" {
  with_factory(() => {
    ended = "0.000000 a ended the run\n"
    (written, code, steps, fault) = each(
      ("end now\n", 0, "", `wrote "end now", which isn't a send, log, wake or idle line in UTF-8`),
      ("send a 5\nend\n", 0, "", "sent to a at time 0, with no delay declared for it"),
      ("end\n", 4, ended, "exited with code 4"),
      ("end\nidle\n", 0, ended, `wrote "idle" after its last step`),
    )

    Exec.register("plc", Script { ..replying(written), code: u8(code) })
    _ = run_command("new cell a")
    expect_stop([start_command("run cell a --may-end -- plc")], "a's controller {fault}")
    expect read_file("cell/trace.txt") == "{steps}stopped: a's controller {fault}\n"
  })
}

test "without --may-end, an end stops the run and isn't recorded" {
  with_factory(() => {
    Exec.register("stray", replying("log done\nsend b 0 box\nend\n"))
    Exec.register("plc", idle())
    _ = run_command("new cell a b")
    wrappers = ["a --to b=0s -- stray", "b --may-end -- plc"].map(words => {
      start_command("run cell {words}")
    })

    reason = `a's controller wrote "end", but wasn't run with --may-end`
    expect_stop(wrappers, reason)
    expect read_file("cell/trace.txt") == "stopped: {reason}\n"
  })
}
