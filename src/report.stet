// Shows how far each controller got, and which held the others back. Unlike the trace, this is
// about real time, and differs from run to run.
import unicode
import ./audit { Audit }
import ./chain { Blame }
import ./journal { Extent }
import ./liveness { Status }
import ./stopping { Outcome }
import ./timeline { Timeline }
import ./virtual_time { in_seconds }

data Row {
  name: Text,
  status: Status? = none,  // It's none if the member hasn't joined.
  extent: Extent = Extent {},
  busy: Duration = 0s,
  blame: Blame = Map(),  // for its own waits
}

// Reports on the run as it is now, whether or not it's over. It fails if a finished member has lost
// a step.
pub fn of(edit audit: Audit) -> Text {
  var rows = List<Row>(), timelines = List<Timeline>()
  for name in copy audit.folder.plan.names {
    (row, work) = read_member(edit audit, name)
    rows.push(row)
    timelines.push(work)
  }

  for at, blame in chain.share_out(timelines) { rows[at].blame = blame }
  render(stopping.outcome(audit.folder, audit.marks), rows)
}

fn read_member(edit audit: Audit, name: Str) -> (Row, Timeline) {
  (_, opened) = audit.open_journal(name) else return (Row { name }, Timeline.absent(name))
  var reader = opened
  status = liveness.status(audit.folder, name, reader)
  reader.ignore_additions()
  audit.read_through(name, edit reader)
  row = Row { name, status, extent: reader.extent, busy: reader.totals.busy }
  (row, Timeline(name, audit.marks.get(name)?.time, reader))
}

fn render(outcome: Outcome, rows: [Row]) -> Text {
  headline = match outcome {
    :complete => "The run is complete."
    :stopped(reason) => "The run was stopped: {reason}."
    :unfinished => "The run is unfinished."
  }

  "{headline}\n\n{table_of(outcome, rows)}\n{closing_sentence(rows)}"
}

fn table_of(outcome: Outcome, rows: [Row]) -> Text {
  var cells: List<List<Text>> = [
    ["controller", "state", "last step", "steps", "busy", "waited", "held others back"],
  ]
  for row in rows {
    cells.push([
      row.name,
      state(outcome, row.status),
      if row.extent.steps > 0 { in_seconds(row.extent.reached) } else { "-" },
      "{row.extent.steps}",
      seconds(row.busy),
      seconds(total(row.blame.values())),
      seconds(held_back_by(row.name, rows)),
    ])
  }

  unicode.format_table(cells, [:left, :left, :right, :right, :right, :right, :right])
}

// Once a run is stopped every wrapper leaves, so only the headline can say who died.
table state(outcome: Outcome, status: Status?) -> Str {
  _           | none            => "absent"
  _           | some(:finished) => "finished"
  :stopped(_) | _               => "stopped"
  _           | some(:running)  => "running"
  _           | some(:died)     => "died"
}

// Names the member that cost the others the most time, and says how much it cost each. No two
// finish at the very same time, so a wait that would be shown as 0.000s is left out.
fn closing_sentence(rows: [Row]) -> Text {
  worst = rows.max_by(row => held_back_by(row.name, rows)) else panic("a plan has members")
  victims = rows.filter_map(row => {
    time = try row.blame.get(worst.name)
    if time > 500us { "{row.name} for {seconds(time)}" } else { none }
  })

  if victims.is_empty() { return "Nobody held the others back.\n" }
  "{worst.name} held the others back most: {victims.join(", ")}.\n"
}

fn held_back_by(name: Str, rows: [Row]) -> Duration {
  total(rows.filter_map(row => row.blame.get(name)))
}

fn total(times: [Duration]) -> Duration {
  var sum = 0s
  for time in times { sum += time }
  sum
}

fn seconds(time: Duration) -> Text { "{time.float_seconds().to_fixed(3)}s" }
