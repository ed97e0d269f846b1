// The lines that a wrapper and its controller exchange. A step is a prompt and then a reply:
//
//     time 20000                  the wrapper: it's now 20,000 microseconds
//     from conveyor box 7         a message that arrives now (any number)
//     go
//     send gripper 45000 box 7    the controller: a message and when it arrives (any number)
//     log lifting                 a note for the trace (any number)
//     wake 30000                  when to step again if no message comes first, or `idle`
//
// In place of `wake` or `idle`, `end` ends the run at this step's time.
import streams
import system
import ./virtual_time { Time }

pub data Delivery { from: Text, text: Text }
pub data Prompt { time: Time, inbox: List<Delivery> = [] }

pub data Message { to: Text, arrival: Time, text: Text }
pub type Action = send(Message) | log(Text)
pub type Closing = wake(Time) | idle | end
pub data Reply { actions: List<Action> = [], closing: Closing = :idle }

pub data Step { prompt: Prompt, reply: Reply }

pub data BadLine { line: Text }

// Joins a line's fixed words to its free text, which may be empty.
fn line_of(words: Str, text: Str) -> Text {
  if text.is_empty() { "{words}\n" } else { "{words} {text}\n" }
}

// Splits off a line's first word.
pub fn first_word(line: Str) -> (Str, Str) {
  (word, rest) = line.cut(' ')
  (word, rest else "")
}

pub fn Delivery.line(self) -> Text { line_of("from {@from}", @text) }

pub fn Prompt.lines(self) -> Text {
  var lines = "time {@time}\n"
  for delivery in @inbox { lines.add(delivery.line()) }
  lines + "go\n"
}

pub fn Reply.wake(self) -> Time? {
  if @closing is :wake(time) { time } else { none }
}

// There's a line for each action, and then one that closes the reply.
pub fn Reply.line(self, at: Size) -> Text {
  require at <= @actions.size

  match @actions.get(at) {
    some(:send(message)) => line_of("send {message.to} {message.arrival}", message.text)
    some(:log(text)) => line_of("log", text)
    none => match @closing {
      :wake(time) => "wake {time}\n"
      :idle => "idle\n"
      :end => "end\n"
    }
  }
}

pub fn Reply.lines(self) -> Text {
  var lines = ""
  for at in 0..=@actions.size { lines.add(@line(at)) }
  lines
}

// Adds a line that follows the prompt's `time`. Returns true if it's the last.
pub fn Prompt.add_line(edit self, line: Str) -> Bool {
  if line == "go" { return true }
  (from, text) = first_word(line.strip_prefix("from ") else fail BadLine { line })
  @inbox.push(Delivery { from, text })
  false
}

// Adds a line of the reply. Returns true if it's the last.
pub fn Reply.add_line(edit self, line: Str) -> Bool {
  (word, rest) = first_word(line)
  match word {
    "send" => @actions.push(:send(parse_message(rest) else fail BadLine { line }))
    "log" => @actions.push(:log(rest))
    "wake" => @closing = :wake(virtual_time.parse(rest) else fail BadLine { line })
    "idle" if rest.is_empty() => @closing = :idle
    "end" if line == word => @closing = :end
    else => fail BadLine { line }
  }

  word is "wake" | "idle" | "end"
}

fn parse_message(words: Str) -> Message? {
  (to, rest) = first_word(words)
  (arrival, text) = first_word(rest)
  Message { to, arrival: try virtual_time.parse(arrival), text }
}

// Turns chunks of bytes into lines. A line doesn't count until its LF has come, since its writer
// may be paused partway through it.
pub type Lines { reader: streams.LineReader, unread: List<u8> = [] }

pub fn Lines.new() -> Lines { Lines { reader: streams.LineReader.new(system.no_limit) } }

pub fn Lines.add(edit self, chunk: [u8]) { @unread.extend(chunk) }

pub fn Lines.next(edit self) -> Text? {
  has_line = @reader.next_from_buffer(edit @unread, false) catch _ { panic("lines have no limit") }
  if not has_line { return none }

  // A CR is kept, so that a message's text is the same however often it's written and read.
  line = @reader.line_with_ending().strip_suffix("\n") else panic("a whole line ends with LF")
  copy (line.utf8() else fail BadLine { line: line.utf8_lossy() })
}

// Returns whatever follows the last LF, once `next` has returned none and no more bytes can come.
pub fn Lines.unfinished(edit self) -> Text? {
  has_line = @reader.next_from_buffer(edit @unread, true) catch _ { panic("lines have no limit") }
  if has_line { @reader.line_with_ending().utf8_lossy() } else { none }
}
