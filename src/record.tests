import io
import json
import system { FakeDisk }
import ./helpers { lines_of }
import ./model { Member, SmallDelay }
import ./plan { Plan }
import ./virtual_time { max_time }

with Fs, Disk, FileInfo, FileControl = FakeDisk.new()

const belt_joined = `{"name":"belt","links":[{"to":"lift","delay":5}]}` + "\n"
const belt_steps = "time 0\ngo\nsend lift 7 box\nidle\n"
const lift_joined = `{"name":"lift","links":[]}` + "\n"

const lift_steps: List<Text> = [
  "time 0\ngo\nidle\n",
  "time 7\nfrom belt box\ngo\nwake 20\n",
  "time 20\ngo\nlog up\nidle\n",
]

fn set_up(belt: Str, lift: Str) {
  folder.create("cell", Plan { names: ["belt", "lift"], until: 100 })
  io.save("cell/belt.journal", belt_joined + belt)
  io.save("cell/lift.journal", lift_joined + lift)
}

fn open_lift(until: Time = max_time) -> Record { open(folder.open_to_read("cell"), "lift", until) }

fn read_all(take record: Record) -> List<Text> {
  var steps = List<Text>()
  for _ in 0..record.step_count { steps.push(lines_of([record.next_step()])) }

  steps
}

fn expect_damage(name: Str, until: Time = max_time) {
  expect open_lift(until) fails journal.Damaged(e) and e.file == "cell/{name}.journal"
}

test "a record has the steps up to the time that's asked for" {
  set_up(belt_steps, lift_steps.join("busy 3\n"))
  (until, count) = each((0, 1), (6, 1), (7, 2), (19, 2), (20, 3), (max_time, 3))
  expect read_all(open_lift(until)) == lift_steps[..count]
}

test "what's added after a record is opened isn't in it" {
  set_up(belt_steps, lift_steps[0])
  record = open_lift()
  io.append_lines("cell/lift.journal", lift_steps[1])
  expect read_all(record) == lift_steps[..1]
}

test "a step that no wrapper would have written is damage, unless it's left out" {
  forged = each(
    "Hallo\n",
    "time 20\ngo\nHallo\n",
    "time 7\nfrom belt box\ngo\nidle\n",
    "time 19\ngo\nidle\n",
    "time 21\nfrom belt box\ngo\nidle\n",
    "time 20\ngo\nwake 20\n",
    "time 20\ngo\nsend belt 30 clear\nidle\n",
    "time 20\ngo\nwake 101\ntime 101\ngo\nidle\n",
  )

  set_up(belt_steps, lift_steps[..2].join("") + forged)
  expect_damage("lift")
  expect read_all(open_lift(7)) == lift_steps[..2]
}

test "only the time is needed of the first step that's left out" {
  set_up(belt_steps, lift_steps[0] + "time 7\nHallo\n")
  expect read_all(open_lift(6)) == lift_steps[..1]
}

test "a step that's only partly written is the unanswered one" {
  set_up(belt_steps, lift_steps[0] + lift_steps[1][..each(0..lift_steps[1].size)])
  record = open_lift(each(7, max_time))
  expect record.step_count == 1 and record.unanswered?.lines() == "time 7\nfrom belt box\ngo\n"
  expect open_lift(6).unanswered is none
}

test "a step is settled only once no message can arrive at its time" {
  wake = each(1, 2, 3)
  set_up(belt_steps.replace("idle", "wake {wake}"), lift_steps[0])
  expect (open_lift().unanswered is not none) == (wake == 3)
}

test "a step at the run's end is given, but none after it" {
  wake = each(100, 101)
  set_up("time 0\ngo\nidle\n", "time 0\ngo\nwake {wake}\n")
  expect (open_lift().unanswered is not none) == (wake == 100)
}

test "a step whose messages aren't the ones that were sent is damage" {
  sent = each("", "send lift 7 crate\n", "send lift 6 box\n", "send lift 7 box\nsend lift 7 box\n")
  set_up("time 0\ngo\n{sent}idle\n", lift_steps.join(""))
  expect_damage("lift", each(7, max_time))
}

test "a journal that lacks a step is damaged, if it goes on or is marked as done" {
  if each(true, false) {
    set_up(belt_steps, lift_steps[0] + "time 50\nfrom belt box\ngo\nidle\n")
  } else {
    set_up(belt_steps, lift_steps[..each(0..3)].join(""))
    io.save("cell/lift.done", "")
  }

  expect_damage("lift", each(20, max_time))
}

test "another member's journal is only needed for an unanswered step" {
  set_up("", lift_steps.join(""))
  match each(0..4) {
    0 => io.remove("cell/belt.journal")
    1 => io.save("cell/belt.journal", "Hallo\n")
    2 => io.save("cell/belt.journal", belt_joined + "Hallo\n")
    else => io.save("cell/belt.done", "")
  }

  expect_damage("belt")
  expect read_all(open_lift(each(7, 19))) == lift_steps[..2]
  io.save("cell/lift.done", "")
  expect read_all(open_lift()) == lift_steps
}

test "another member's mark counts even if it can't be read, but the member's own is needed" {
  set_up("", lift_steps.join(""))
  io.save("cell/belt.done", [0xff])
  expect_damage("belt")
  expect read_all(open_lift(7)) == lift_steps[..2]
  io.save("cell/lift.done", [0xff])
  expect open_lift(7) fails io.Error { reason: :not_utf8, .. }
}

test "damage is harmless where it couldn't have reached the unanswered step" {
  set_up(belt_steps.replace("idle", "wake 3") + "Hallo\n", lift_steps[0])
  expect open_lift().unanswered?.time == 7
}

test "in a copy that lacks their causes, the recorded steps are given, and no more" {
  set_up("", lift_steps[..2].join(""))
  expect open_lift().unanswered is none
  expect read_all(open_lift()) == lift_steps[..2]
}

fn allow_end(name: Str) {
  file: Path = "cell/{name}.journal"
  io.save(file, io.read_text(file).replace(`]}`, `],"may_end":true}`))
}

test "a recorded end is damage without the option, or if a step follows it" {
  (may_end, later) = each((false, ""), (true, "time 9\nfrom belt box\ngo\nidle\n"))
  set_up("", "time 0\ngo\nend\n" + later)
  if may_end { allow_end("lift") }
  expect_damage("lift")
}

test "a member that ended the run has no further step, and needs no other journal" {
  set_up(belt_steps, "time 0\ngo\nend\n")
  allow_end("lift")
  if each(true, false) { io.remove("cell/belt.journal") }
  expect open_lift().unanswered is none
  expect read_all(open_lift()) == ["time 0\ngo\nend\n"]
}

// The belt sends a box for time 7, and ends the run at this time.
fn belt_ending(time: Time) -> Text {
  belt_steps.replace("idle", "wake {time}") + "time {time}\ngo\nend\n"
}

test "a step at another member's end is given, and one after it is damage" {
  end = each(6, 7)
  set_up(belt_ending(end), lift_steps[0])
  allow_end("belt")
  expect (open_lift().unanswered is not none) == (end == 7)
  io.append_lines("cell/lift.journal", lift_steps[1])
  if end == 7 { expect read_all(open_lift()) == lift_steps[..2] } else { expect_damage("lift") }
}

test "a step isn't settled while the run may yet end before it" {
  wake = each(6, 7)
  set_up(belt_steps.replace("idle", "wake {wake}"), lift_steps[0])
  allow_end("belt")
  expect (open_lift().unanswered is not none) == (wake == 7)
}

type Cut = Int where 0 <= it <= 14

// Returns the prompts that a replay would give, from a run that ends at 12 and has got this far.
fn prompts_given(
  members: [Declaration],
  so_far: Map<Text, List<Step>>,
  name: Str,
  until: Cut,
) -> List<Prompt> {
  io.remove_tree("cell")
  folder.create("cell", Plan { names: model.names, until: 12 })
  for member in members {
    steps = lines_of(so_far[member.name])
    io.save("cell/{member.name}.journal", "{json.encode(member)}\n{steps}")
  }

  var record = open(folder.open_to_read("cell"), name, until) catch Unusable(_) { return [] }
  var prompts = List<Prompt>()
  for _ in 0..record.step_count { prompts.push(record.next_step().prompt) }
  if record.unanswered is some(prompt) { prompts.push(prompt) }
  prompts
}

fn prompts_of(steps: [Step], count: Int, until: Cut) -> List<Prompt> {
  steps.first_items(count).map(step => step.prompt).filter(prompt => prompt.time <= until)
}

test "wherever a run has got to, the next step is given just when it's settled" (
  links: List<(Member, Member, SmallDelay)>,
  enders: List<Member>,
  seed: u8,
  level: Cut,  // Everyone has taken the steps before this time, and then the movers go further.
  movers: List<Member>,
  until: Cut,
) {
  members = model.with_enders(model.loopless(links), enders.first_items(each(0, 1, 4)))
  whole_run = model.simulate_centrally(members, seed, 12)
  var so_far = Map<Text, List<Step>>()
  for name, steps in whole_run {
    so_far[name] = steps.filter(step => step.prompt.time < level)
  }

  for name in movers.map(mover => model.names[mover]) {
    if model.is_settled(members, so_far, name, 12) {
      so_far[name].push(whole_run[name][so_far[name].size])
    }
  }

  for name, steps in whole_run {
    extra = if model.is_settled(members, so_far, name, 12) { 1 } else { 0 }
    expect prompts_given(members, so_far, name, until)
      == prompts_of(steps, so_far[name].size + extra, until)
  }
}

test "wherever each journal of a copy ends, only the run's own steps are given" (
  links: List<(Member, Member, SmallDelay)>,
  enders: List<Member>,
  seed: u8,
  lengths: [u8; 4],
  until: Cut,
) {
  members = model.with_enders(model.loopless(links), enders.first_items(each(0, 1, 4)))
  whole_run = model.simulate_centrally(members, seed, 12)
  var copied = Map<Text, List<Step>>()
  for at, name in model.names {
    copied[name] = copy whole_run[name].first_items(lengths[at] % 10)
  }

  for name, steps in whole_run {
    given = prompts_given(members, copied, name, until)
    expect [0, 1].any(extra => given == prompts_of(steps, copied[name].size + extra, until))
  }
}
