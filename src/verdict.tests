import ./protocol { Delivery }

// The lines are separated by commas.
fn reply_of(lines: Str) -> Reply {
  var reply = Reply {}
  for line in lines.split(',') { _ = reply.add_line(line) }
  reply
}

fn contrast(recorded: Str, replayed: Str, ignores_logs: Bool = false) -> Text? {
  difference = try compare(reply_of(recorded), reply_of(replayed), ignores_logs)
  difference.recorded + difference.replayed
}

expect contrast("send a 7 x,log,wake 100", "send a 007 x,log ,wake 0100") is none
expect contrast("log a,wake 5", "log a,idle") == "wake 5\nidle\n"
expect contrast("log a,end", "log b,end", true) is none
expect contrast("end", "idle", each(true, false)) == "end\nidle\n"
expect contrast("wake 5", "end") == "wake 5\nend\n"
expect contrast("log a,log b,idle", "log b,log a,wake 5") == "log a\nlog b\n"
expect contrast("log a,wake 5", "wake 5") == "log a\nwake 5\n"
expect contrast("log a,idle", "log a,log a,idle") == "idle\nlog a\n"
expect contrast("log a,idle", "log a\r,idle") == "log a\nlog a\r\n"
expect contrast("log a,send a 7,idle", "send a 7,log a,idle") == "log a\nsend a 7\n"
expect contrast("log a,send a 7,idle", "send a 7,log b,idle", true) is none
expect contrast("log a,send a 7,idle", "log b,log c,idle", true) == "send a 7\nidle\n"

expect Verdict.as_recorded(1).lines("lift") == "lift replied as recorded in 1 step\n"
expect Verdict.as_recorded(1200).lines("lift") == "lift replied as recorded in 1200 steps\n"

test "each message is given on a line of its own, as the controller read it" {
  inbox = ["box 1\r", ""].map(text => Delivery { from: "belt", text })
  verdict = Verdict.failed(2, Prompt { time: 5, inbox }, Fault { what: "closed its output" })
  expect verdict.lines("lift")
    == "lift failed in step 2, at 0.000005: lift's controller closed its output\n"
      + "given: from belt box 1\r\ngiven: from belt\n"
}
