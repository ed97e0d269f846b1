fn read_reply(text: Str) -> Reply? {
  var lines = Lines(), reply = Reply {}
  lines.add(text)
  while lines.next() is some(line) {
    if reply.add_line(line) { return reply }
  }

  none
}

test "a prompt lists its messages between time and go" {
  inbox = [Delivery { from: "belt", text: "box 7" }, Delivery { from: "lift", text: "" }]
  expect Prompt { time: 20, inbox }.lines() == "time 20\nfrom belt box 7\nfrom lift\ngo\n"
}

test "a reply ends at wake or idle" {
  message = Message { to: "lift", arrival: 45, text: " Tür  zu " }
  expect read_reply("send lift 45  Tür  zu \nlog\nwake 30\n")
    == Reply { actions: [:send(message), :log("")], closing: :wake(30) }
  expect read_reply("idle\n") == Reply {}
  expect read_reply(each("", "log a\n", "wake 3")) is none
}

test "a reply can close with end, if nothing follows it" {
  expect read_reply("log done\nend\n") == Reply { actions: [:log("done")], closing: :end }
  line = each("end now", "end 5", "end ", "end\r", " end", "End", "ended")
  expect read_reply("{line}\n") fails e and e.line == line
}

test "any other line is refused" {
  line = each("", "hello", "idle 5", "wake", "wake -1", "wake 1.5", "send lift", "send lift soon x")
  expect read_reply("{line}\n") fails e and e.line == line
}

test "a line that isn't UTF-8 is refused" {
  var lines = Lines()
  lines.add(concat(["log T", [0xfc], "r\n"]))
  expect lines.next() fails BadLine { .. }
}

test "a reply reads back as it was written" (texts: List<(Text, Time?)>, closing: Closing) {
  var reply = Reply { closing }
  for (any_text, time) in texts {
    text = any_text.replace("\n", "\r")
    reply.actions.push(
      if time is some(arrival) { :send(Message { to: "lift", arrival, text }) } else { :log(text) }
    )
  }

  expect read_reply(reply.lines()) == reply
}

test "lines don't depend on where the chunks end" {
  text = "größer\r\n\nlast\nunfinished"
  var lines = Lines(), found = List<Text>()
  for chunk in text.bytes.chunks(each(1..8)) {
    lines.add(chunk)
    while lines.next() is some(line) { found.push(line) }
  }

  expect found == ["größer\r", "", "last"]
  expect lines.unfinished() == "unfinished"
}

test "no text is dropped between the lines" (chunks: List<(Text, Bool)>) {
  var lines = Lines(), written = "idle\n", found = ""
  lines.add(written)
  for (text, is_ended) in chunks {
    chunk = if is_ended { "{text}\n" } else { text }
    written.add(chunk)
    lines.add(chunk)
    while lines.next() is some(line) { found.add("{line}\n") }
  }

  while lines.next() is some(line) { found.add("{line}\n") }
  expect found + (lines.unfinished() else "") == written
}
