// A member's journal is the file through which it speaks to the others. Only its wrapper writes it,
// and only at the end. The first line is the member's declaration, and the rest is the dialogue
// with its controller, in the protocol's own lines. Between steps there are also lines that say
// where the wrapper's real time went (see timesheet.stet).
import io
import json
import streams
import system
import ./network { Declaration }
import ./protocol { BadLine, Lines, Prompt, Reply, Step }
import ./timesheet { Entry, Timesheet, Totals }
import ./virtual_time { Time }

const chunk_bytes = 16 << 10

// A file holds something that no wrapper would have written.
pub data Damaged { file: Text }

pub Damaged is Shown {
  fn text(self) -> Text { "{@file} is damaged" }
}

// How many steps a journal has, and the time of the last.
pub data Extent { steps: Int = 0, reached: Time = 0 }

fn Extent.after(self, step: Step) -> Extent {
  Extent { steps: @steps + 1, reached: step.prompt.time }
}

pub type Writer { file: io.File, pub readonly extent: Extent = Extent {} }

// Begins a journal in an empty file. The lock lasts as long as the Writer or its process does, and
// is how the others tell a paused wrapper from a dead one.
pub fn Writer.new(take file: io.File, declaration: Declaration) -> Writer {
  claim if succeeds { io.File.lock(shared: false) returned _ }

  file.lock()
  file.add(json.encode(declaration) + "\n")
  Writer { file }
}

// The times that led up to the step go before it, so that its reader knows how long it took.
pub fn Writer.add_step(edit self, step: Step, times: Timesheet) {
  claim before io.File.add(_, bytes) {
    bytes == times.lines().bytes + step.prompt.lines().bytes + step.reply.lines().bytes
  }

  claim if succeeds { io.File.add returned _ }

  @file.add(times.lines() + step.prompt.lines() + step.reply.lines())
  @extent = @extent.after(step)
}

pub fn Writer.add_times(self, times: Timesheet) { @file.add(times.lines()) }

pub fn Writer.sync(self) { @file.sync() }

// The part of a step that has been read so far.
type Partial = nothing | prompt(Prompt) | reply(Step)

pub type Reader {
  pub readonly member: ProofOnly<Text> = proof_only(""),  // the name in this journal's declaration
  file: io.File,
  at: Size = 0,
  end: Size = system.no_limit,
  lines: Lines,
  partial: Partial = :nothing,
  pub readonly totals: Totals = Totals {},  // of what has been read
  pub readonly extent: Extent = Extent {},  // likewise
  busy_by_last_step: Duration = 0s,
}
  claim every method { @member == old @member }

// Reads a journal's declaration, and returns a reader for the rest.
pub fn open(take file: io.File) -> (Declaration, Reader) {
  claim if succeeds { result.1.member == result.0.name[..] }

  var reader = Reader { file, lines: Lines() }
  header = reader.next_line() catch BadLine(_) { none }
  declaration = json.try_decode<Declaration>(header else "") else fail reader.damaged()
  reader.member = proof_only(declaration.name)
  (declaration, reader)
}

pub fn Reader.damaged(self) -> Damaged { Damaged { file: @file.name } }

// Reads no further than the journal goes now, so that reading ends even if writing doesn't.
pub fn Reader.ignore_additions(edit self) {
  size = @file.size()
  if size < @at { fail @damaged() }
  @end = size
}

// Goes back to the first step. Additions that were ignored still are.
pub fn Reader.rewind(edit self) {
  @at = 0
  @lines = Lines()
  @partial = :nothing
  @totals = Totals {}
  @extent = Extent {}
  @busy_by_last_step = 0s
  _declaration = @next_line() catch BadLine(_) { fail @damaged() }
}

// Returns the next step's time without reading the rest of it, or none if it hasn't been begun.
pub fn Reader.next_time(edit self) -> Time? {
  {
    while @partial is :nothing and @next_line() is some(line) { _ = @add_line(line) }
  } catch BadLine(_) {
    fail @damaged()
  }

  match @partial {
    :nothing => none
    :prompt(prompt) => prompt.time
    :reply(step) => step.prompt.time
  }
}

// Returns the next step, or none if it hasn't been written in full yet.
pub fn Reader.next_step(edit self) -> Step? {
  {
    while @next_line() is some(line) {
      step = @add_line(line) else continue
      @extent = @extent.after(step)
      @busy_by_last_step = @totals.busy
      return step
    }
  } catch BadLine(_) {
    fail @damaged()
  }

  none
}

// What has been read shows that the controller had begun another step.
pub fn Reader.is_within_step(self) -> Bool {
  @partial is not :nothing or @totals.busy > @busy_by_last_step
}

fn Reader.next_line(edit self) -> Text? {
  loop {
    if @lines.next() is some(line) { return line }
    start = @at
    @file.read_with(start, min(chunk_bytes, @end - start), chunk => {
      @lines.add(chunk)
      @at += chunk.size
    })

    if @at == start { return none }
  }
}

fn Reader.add_line(edit self, line: Str) -> Step? {
  match replace(edit @partial, :nothing) {
    :nothing => match line.strip_prefix("time ") {
      some(digits) =>
        @partial = :prompt(Prompt { time: virtual_time.parse(digits) else fail BadLine { line } })
      none => @totals.add(timesheet.parse_line(line) else fail BadLine { line })
    }
    :prompt(so_far) => {
      var prompt = so_far
      is_whole = prompt.add_line(line)
      @partial = if is_whole { :reply(Step { prompt, reply: Reply {} }) } else { :prompt(prompt) }
    }
    :reply(so_far) => {
      var step = so_far
      if step.reply.add_line(line) { return step }
      @partial = :reply(step)
    }
  }

  none
}

// Returns true if the wrapper that writes this journal has ended, in whatever way.
pub fn Reader.is_abandoned(self) -> Bool {
  claim if succeeds {
    result == (io.File.lock returned _) and io.File.lock.calls.size == 1
  }

  // A reader neither waits for a paused writer, nor looks like a writer to another reader.
  claim before io.File.lock(_, wait, is_shared) { wait == 0s and is_shared }

  @file.lock(0s, shared: true) catch io.Error { reason: :busy, .. } { return false }
  true
}

// Reads a journal's real times from the latest to the earliest.
pub type ReverseReader {
  file: io.File,
  lines: streams.ReverseLineReader,
  partial: Entry? = none,  // Its waits come before it, so there may be more.
}

// Goes back over what has been read.
pub fn Reader.reversed(take self) -> ReverseReader {
  lines = streams.ReverseLineReader(@at, system.no_limit)
  ReverseReader { file: take @file, lines }
}

// Returns the latest entry that hasn't been returned yet.
pub fn ReverseReader.next(edit self) -> Entry? {
  while @advance() {
    // The last line may not have been written in full.
    whole = @lines.line_with_ending().strip_suffix("\n") else continue
    line = whole.utf8() else fail @damaged()
    if timesheet.begins_entry(line) {
      earlier = timesheet.parse_entry(line) else fail @damaged()
      if take replace(edit @partial, earlier) is some(entry) { return entry }
    } else if edit @partial is some(entry) {
      entry.add_line(line)
    }
  }

  @partial.take()
}

fn ReverseReader.advance(edit self) -> Bool {
  @lines.next((at, size) => @file.read_exact(at, size)) catch e {
    match e {
      io.Error(error) => fail error
      streams.InputShrank(_) => fail @damaged()
      streams.LineTooLong(_) => panic("lines have no limit")
    }
  }
}

pub fn ReverseReader.damaged(self) -> Damaged { Damaged { file: @file.name } }
